// When a solution's hints come out, and when the rest of it does.

pub data Schedule { hints_at: Moment, solution_at: Moment } where hints_at <= solution_at

pub fn Schedule.has_begun(self, now: Moment) -> Bool { @hints_at <= now }

pub fn Schedule.is_complete(self, now: Moment) -> Bool { @solution_at <= now }

// Students read the old release until a change to it is on disk, which is taken to be this soon.
const longest_save = 10s

// Whether more may come out while a change that starts now is being saved.
pub fn Schedule.is_imminent(self, now: Moment) -> Bool {
  [@hints_at, @solution_at].any(time => now < time <= now + longest_save)
}

// A release can't be taken back. So a time in the past, which is likelier to be a slip in the date
// than a wish to release at once, is refused.
pub type Refusal = out_of_order | in_the_past | already_out

pub fn plan(hints_at: Moment, solution_at: Moment, now: Moment) -> Schedule {
  claim succeeds == (now <= hints_at <= solution_at)
  claim if succeeds {
    result.hints_at == hints_at and result.solution_at == solution_at
  }

  if hints_at < now or solution_at < now { fail Refusal.in_the_past }
  if solution_at < hints_at { fail Refusal.out_of_order }
  Schedule { hints_at, solution_at }
}

// Only a time that's still to come can be moved.
pub fn Schedule.moved(self, hints_at: Moment, solution_at: Moment, now: Moment) -> Schedule {
  claim if succeeds {
    result.hints_at == hints_at and result.solution_at == solution_at
  }

  // What students could see at any time so far stays as it was.
  claim if succeeds and @hints_at <= now { hints_at == @hints_at }
  claim if succeeds and @solution_at <= now { solution_at == @solution_at }
  claim if succeeds {
    hints_at >= min(@hints_at, now) and solution_at >= min(@solution_at, now)
  }

  refuse_bad_move(@hints_at, hints_at, now)
  refuse_bad_move(@solution_at, solution_at, now)
  if solution_at < hints_at { fail Refusal.out_of_order }
  Schedule { hints_at, solution_at }
}

fn refuse_bad_move(from: Moment, to: Moment, now: Moment) {
  if to == from { return }
  if from <= now { fail Refusal.already_out }
  if to < now { fail Refusal.in_the_past }
}
