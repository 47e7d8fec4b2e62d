// The stored data, and the rules that every change to it has to follow.
part state/roles, state/seen

import server/private_rows { Private, Reader }
import server/saved_state { Tx }
import server/store
import ./audit
import ./changes { Changes }
import ./correction { Correction }
import ./draft { Draft }
import ./release { Release, Sheet }
import ./solution { Title }

pub data Course { title: Title }
pub type Role = student | tutor | lecturer

pub data EnrolmentIndexes { member: store.Index<Text> }

pub EnrolmentIndexes is store.Indexes<(Text, Text), Role> {
  fn add_keys(edit self, key: (Text, Text), _role: Role) { @member.add(key.1) }
}

pub type State {
  pub courses: store.Table<Text, Course> = store.Table(),

  // by course and member
  pub enrolments: store.Table<(Text, Text), Role, store.InMemory, EnrolmentIndexes> = store.Table(),

  // by course and solution. Only access.stet can look inside a `Private` row.
  pub drafts: store.Table<(Text, Text), Private<Draft>> = store.Table(),
  pub releases: store.Table<(Text, Text), Private<Release>> = store.Table(),

  // by course, solution and id
  pub corrections: store.Table<(Text, Text, Text), Private<Correction>> = store.Table(),
}

pub State is store.Tables

pub const database = saved_state.Database<State>.new()
pub const administrator_role = 1

pub fn State.role(self, course: Str, member: Str) -> Role? { @enrolments.get((course, member)) }

pub State is saved_state.Stored {
  keeps_members = true

  fn rules(before: State, after: State, edit tx: Tx) {
    // A new table won't compile until it's listed here.
    State { courses: _, enrolments: _, drafts: _, releases: _, corrections: _ } = after

    // A rule that's proved has to be named in this function, so those on roles are listed here.
    opened = tx.keeps_rule(
      "only an administrator opens a course, and it stays open",
      is_opened_by_administrator(before, after, tx),
    )
    proved require opened

    enrolled = tx.keeps_rule(
      "only another of its lecturers changes who is in a course",
      is_enrolled_by_lecturer(before, after, tx),
    )
    proved require enrolled

    drafted = tx.keeps_rule(
      "only a course's staff change its drafts",
      is_drafted_by_staff(before, after, tx),
    )
    proved require drafted

    approved =
      tx.keeps_rule("only a lecturer approves a step", is_approved_by_lecturer(before, after, tx))
    proved require approved

    released =
      tx.keeps_rule("only a lecturer changes a release", is_released_by_lecturer(before, after, tx))
    proved require released

    corrected = tx.keeps_rule(
      "only a lecturer adds a correction, and nobody removes one",
      is_corrected_by_lecturer(before, after, tx),
    )
    proved require corrected

    guard_what_was_seen(before, after, edit tx)
    guard_copies(before, after, edit tx)
  }
}

// A copy isn't marked as one, so these two hold for every solution.
fn guard_copies(before: State, after: State, edit tx: Tx) {
  tx.guard_rule(
    "a change to one solution leaves the others alone",
    count_changed(before, after) <= 1,
  )

  starts_unreleased = after.drafts.all_changes(before.drafts, (key, was, _) => {
    was is not none or not after.releases.has(key)
  })

  tx.guard_rule("a new draft has no release", starts_unreleased)
}

// How many solutions have had their draft or release changed. A correction changes its release.
//
// A table has no list of the rows that a change edited, but `all_changes` visits each of them for
// as long as it's told true.
fn count_changed(before: State, after: State) -> Int {
  var keys = Set<(Text, Text)>()
  _ = after.drafts.all_changes(before.drafts, (key, _, _) => {
    keys.add(key)
    true
  })

  _ = after.releases.all_changes(before.releases, (key, _, _) => {
    keys.add(key)
    true
  })

  keys.size
}
