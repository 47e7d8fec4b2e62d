// The stored data, and the rules that every change to it has to follow.
import server/private_rows { Private, Reader }
import server/saved_state { Tx }
import server/store
import ./audit
import ./changes { Changes }
import ./correction { Correction }
import ./draft { Draft }
import ./release { Release, Sheet }
import ./solution { Title }

pub data Course { title: Title }
pub type Role = student | tutor | lecturer

pub data EnrolmentIndexes { member: store.Index<Text> }

pub EnrolmentIndexes is store.Indexes<(Text, Text), Role> {
  fn add_keys(edit self, key: (Text, Text), _role: Role) { @member.add(key.1) }
}

pub type State {
  pub courses: store.Table<Text, Course> = store.Table(),

  // by course and member
  pub enrolments: store.Table<(Text, Text), Role, store.InMemory, EnrolmentIndexes> = store.Table(),

  // by course and solution. Only access.stet can look inside a `Private` row.
  pub drafts: store.Table<(Text, Text), Private<Draft>> = store.Table(),
  pub releases: store.Table<(Text, Text), Private<Release>> = store.Table(),

  // by course, solution and id
  pub corrections: store.Table<(Text, Text, Text), Private<Correction>> = store.Table(),
}

pub State is store.Tables

pub const database = saved_state.Database<State>.new()
pub const administrator_role = 1

pub fn State.role(self, course: Str, member: Str) -> Role? { @enrolments.get((course, member)) }

pub State is saved_state.Stored {
  keeps_members = true

  fn rules(before: State, after: State, edit tx: Tx) {
    // A new table won't compile until it's listed here.
    State { courses, enrolments, drafts, releases, corrections } = after

    by_administrator = courses.all_changes(before.courses, (_, was, _) => {
      was is none and tx.role >= administrator_role
    })

    kept_by_administrator =
      tx.keeps_rule("only an administrator opens a course, and it stays open", by_administrator)
    proved require kept_by_administrator

    // Nobody changes their own role, so a course always has a lecturer.
    enrolled_by_lecturer = enrolments.all_changes(before.enrolments, ((course, member), _, _) => {
      is_opening = courses.has(course) and not before.courses.has(course)
      is_opening or (before.role(course, tx.user_id) == :lecturer and member != tx.user_id)
    })

    kept_enrolled_by_lecturer = tx.keeps_rule(
      "only another of its lecturers changes who is in a course",
      enrolled_by_lecturer,
    )
    proved require kept_enrolled_by_lecturer

    drafted_by_staff = drafts.all_changes(before.drafts, ((course, _), _, _) => {
      before.role(course, tx.user_id) is some(:tutor | :lecturer)
    })

    kept_drafted_by_staff =
      tx.keeps_rule("only a course's staff change its drafts", drafted_by_staff)
    proved require kept_drafted_by_staff

    approved_by_lecturer = drafts.all_changes(before.drafts, ((course, _), was, now) => {
      reader = private_rows.read_as(course)
      before.role(course, tx.user_id) == :lecturer
        or approvals(now, reader).all(line => approvals(was, reader).has(line))
    })

    kept_approved_by_lecturer =
      tx.keeps_rule("only a lecturer approves a step", approved_by_lecturer)
    proved require kept_approved_by_lecturer

    released_by_lecturer = releases.all_changes(before.releases, ((course, _), _, _) => {
      before.role(course, tx.user_id) == :lecturer
    })

    kept_released_by_lecturer =
      tx.keeps_rule("only a lecturer changes a release", released_by_lecturer)
    proved require kept_released_by_lecturer

    no_silent_change = releases.all_changes(before.releases, (key, was, now) => {
      corrections.count_under(key) > before.corrections.count_under(key)
        or keeps_what_is_out(was, now, private_rows.read_as(key.0), tx.now)
    })

    tx.guard_rule("what students have seen changes only by a correction", no_silent_change)

    // If the clock has gone back, a correction still shows how much had come out. A new one can
    // only list the lines that are out now, so it mustn't change the rest.
    outlasts_clock = releases.all_changes(before.releases, (key, was, now) => {
      reader = private_rows.read_as(key.0)
      corrected_at = before.last_corrected_at(key, reader) else return true
      if corrected_at <= tx.now or keeps_what_is_out(was, now, reader, corrected_at) { return true }
      seen = sheet_in(was, reader, corrected_at) else return false
      shown = sheet_in(now, reader, corrected_at) else return false
      corrections.count_under(key) > before.corrections.count_under(key)
        and corrections.all_changes(before.corrections, (_, _, made) => {
          made?.read(reader)?.covers_lines(seen, shown) == true
        })
    })

    tx.guard_rule(
      "what was out at a correction isn't taken back",
      outlasts_clock,
      "students saw this before the server's clock was set back",
    )

    in_good_time = releases.all_changes(before.releases, ((course, _), was, _) => {
      was?.read(private_rows.read_as(course))?.schedule.is_imminent(tx.now) != true
    })

    tx.guard_rule(
      "a release doesn't change while students may be getting more of it",
      in_good_time,
      "a release time is seconds away, so try again once it has passed",
    )

    corrected_by_lecturer = corrections.all_changes(
      before.corrections,
      ((course, _, _), was, _) => { was is none and before.role(course, tx.user_id) == :lecturer },
    )

    kept_corrected_by_lecturer = tx.keeps_rule(
      "only a lecturer adds a correction, and nobody removes one",
      corrected_by_lecturer,
    )
    proved require kept_corrected_by_lecturer

    is_exact = corrections.all_changes(before.corrections, ((course, id, _), _, now) => {
      reader = private_rows.read_as(course)
      made = now?.read(reader) else return false
      seen = sheet_in(before.releases.get((course, id)), reader, tx.now) else return false
      shown = sheet_in(releases.get((course, id)), reader, tx.now) else return false
      made.explains(seen, shown, tx.now)
    })

    tx.guard_rule("a correction says just what changed for students", is_exact)

    // A copy isn't marked as one, so these two hold for every solution.
    tx.guard_rule(
      "a change to one solution leaves the others alone",
      after.count_changed(before) <= 1,
    )

    starts_unreleased =
      drafts.all_changes(before.drafts, (key, was, _) => was is not none or not releases.has(key))

    tx.guard_rule("a new draft has no release", starts_unreleased)
  }
}

// How many solutions have had their draft or release changed. A correction changes its release.
fn State.count_changed(self, before: State) -> Int {
  var keys = Set<(Text, Text)>()
  _ = @drafts.all_changes(before.drafts, (key, _, _) => {
    keys.add(key)
    true
  })

  _ = @releases.all_changes(before.releases, (key, _, _) => {
    keys.add(key)
    true
  })

  keys.size
}

fn State.last_corrected_at(self, key: (Text, Text), reader: Reader) -> Moment? {
  var times = List<Moment>()
  for row in @corrections.all().under(key) {
    if row.value().read(reader) is some(made) { times.push(made.time()) }
  }

  times.max()
}

fn approvals(row: Private<Draft>?, reader: Reader) -> List<Int> {
  stored = row else return []
  stored.read(reader)?.approved else []
}

fn sheet_in(row: Private<Release>?, reader: Reader, at: Moment) -> Sheet? {
  row?.read(reader)?.sheet(at)
}

// Bringing the solution's date forward adds lines to the sheet, but doesn't change the release's
// text.
fn keeps_what_is_out(
  was: Private<Release>?,
  now: Private<Release>?,
  reader: Reader,
  at: Moment,
) -> Bool {
  earlier = was?.read(reader) else return true
  seen = earlier.sheet(at) else return true
  later = now?.read(reader) else return false
  shown = later.sheet(at) else return false
  if seen.is_complete != shown.is_complete {
    return shown.is_complete and later.has_text_of(earlier)
  }

  audit.explains(Changes {}, seen, shown)
}
