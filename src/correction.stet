// A change to a solution that students have already seen some of.
import json { Json }
import server/store
import ./audit
import ./changes { Changes }
import ./release { Sheet }
import ./schedule { Schedule }

// It's made from sheets, so it has only lines that were out at the time.
pub type Correction { made_at: Moment, reason: Text, changes: Changes }
pub Correction is store.Row, Equal

// Returns none if students would see no difference.
pub fn Correction.between(was: Sheet, now: Sheet, reason: Str, made_at: Moment) -> Correction? {
  claim (result is none) == changes.between(was, now).is_empty()
  claim if result is some(made) {
    identical(made.changes, changes.between(was, now)) and made.made_at == made_at
  }

  found = changes.between(was, now)
  if found.is_empty() { none } else { Correction { made_at, reason, changes: found } }
}

pub fn Correction.time(self) -> Moment { @made_at }

// Whether it's a true account of how the sheet changed at that moment.
pub fn Correction.explains(self, was: Sheet, now: Sheet, at: Moment) -> Bool {
  @made_at == at and not @changes.is_empty() and audit.explains(@changes, was, now)
}

// Whether it lists every line that differs between two sheets, which may have more lines than those
// that it was made from.
pub fn Correction.covers_lines(self, was: Sheet, now: Sheet) -> Bool {
  audit.covers_lines(@changes, was, now)
}

// A correction, as students are told of it.
pub data Notice is Json { made_at: Moment, reason: Text?, changes: Changes }

pub fn Correction.notice(self, schedule: Schedule, now: Moment) -> Notice? {
  // If the clock is set back, lines may be held back again, and so is a correction that quotes
  // them.
  claim (result is none) == (now < @made_at)

  // The lecturer's own words could give away any line.
  claim if result?.reason is not none { now >= schedule.solution_at }

  // Nothing that it lists is left out.
  claim if result is some(notice) { identical(notice.changes, @changes) }

  if now < @made_at { return none }
  reason: Text? = if schedule.is_complete(now) { @reason } else { none }
  Notice { made_at: @made_at, reason, changes: @changes }
}
