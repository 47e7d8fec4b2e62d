// The rules that guard what students have seen. Three of them hold a release's old sheet against
// its new one:
// - With no new correction, the sheets have to be the same (`has_no_silent_change`).
// - A new correction has to say just how they differ (`has_exact_corrections`).
// - If the clock has been set back, students may have seen more than is out now, so the sheets are
//   also compared as they were at the latest correction (`outlasts_clock`).
part of state

// The first rule that's broken decides the reply, and a rule with a message gives 409.
fn guard_what_was_seen(before: State, after: State, edit tx: Tx) {
  tx.guard_rule(
    "what students have seen changes only by a correction",
    has_no_silent_change(before, after, tx.now),
  )

  tx.guard_rule(
    "what was out at a correction isn't taken back",
    outlasts_clock(before, after, tx.now),
    "students saw this before the server's clock was set back",
  )

  tx.guard_rule(
    "a release doesn't change while students may be getting more of it",
    is_in_good_time(before, after, tx.now),
    "a release time is seconds away, so try again once it has passed",
  )

  tx.guard_rule(
    "a correction says just what changed for students",
    has_exact_corrections(before, after, tx.now),
  )
}

fn has_no_silent_change(before: State, after: State, now: Moment) -> Bool {
  after.releases.all_changes(before.releases, (key, earlier, later) => {
    adds_correction(before, after, key)
      or keeps_what_is_out(earlier, later, private_rows.read_as(key.0), now)
  })
}

fn has_exact_corrections(before: State, after: State, now: Moment) -> Bool {
  after.corrections.all_changes(before.corrections, ((course, id, _), _, added) => {
    reader = private_rows.read_as(course)
    made = added?.read(reader) else return false
    seen = sheet_in(before.releases.get((course, id)), reader, now) else return false
    shown = sheet_in(after.releases.get((course, id)), reader, now) else return false
    made.explains(seen, shown, now)
  })
}

// If the clock has gone back, the latest correction still shows how much had come out.
fn outlasts_clock(before: State, after: State, now: Moment) -> Bool {
  after.releases.all_changes(before.releases, (key, earlier, later) => {
    reader = private_rows.read_as(key.0)
    corrected_at = before.last_corrected_at(key, reader) else return true
    corrected_at <= now
      or keeps_what_is_out(earlier, later, reader, corrected_at)
      or lists_changed_lines(before, after, key, corrected_at)
  })
}

// Whether a new correction lists every line that differs between the sheets at that time. It can
// only list the lines that are out now, so this fails if it changes one that's held back again.
fn lists_changed_lines(before: State, after: State, key: (Text, Text), at: Moment) -> Bool {
  reader = private_rows.read_as(key.0)
  seen = sheet_in(before.releases.get(key), reader, at) else return false
  shown = sheet_in(after.releases.get(key), reader, at) else return false
  adds_correction(before, after, key)
    and after.corrections.all_changes(before.corrections, (_, _, added) => {
      added?.read(reader)?.covers_lines(seen, shown) == true
    })
}

fn is_in_good_time(before: State, after: State, now: Moment) -> Bool {
  after.releases.all_changes(before.releases, ((course, _), earlier, _) => {
    earlier?.read(private_rows.read_as(course))?.schedule.is_imminent(now) != true
  })
}

fn adds_correction(before: State, after: State, key: (Text, Text)) -> Bool {
  after.corrections.count_under(key) > before.corrections.count_under(key)
}

fn State.last_corrected_at(self, key: (Text, Text), reader: Reader) -> Moment? {
  var times = List<Moment>()
  for row in @corrections.all().under(key) {
    if row.value().read(reader) is some(made) { times.push(made.time()) }
  }

  times.max()
}

fn sheet_in(row: Private<Release>?, reader: Reader, at: Moment) -> Sheet? {
  row?.read(reader)?.sheet(at)
}

// Bringing the solution's date forward adds lines to the sheet, but doesn't change the release's
// text.
fn keeps_what_is_out(
  was: Private<Release>?,
  now: Private<Release>?,
  reader: Reader,
  at: Moment,
) -> Bool {
  earlier = was?.read(reader) else return true
  seen = earlier.sheet(at) else return true
  later = now?.read(reader) else return false
  shown = later.sheet(at) else return false
  if seen.is_complete != shown.is_complete {
    return shown.is_complete and later.has_text_of(earlier)
  }

  audit.explains(Changes {}, seen, shown)
}
