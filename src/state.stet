// The stored data, and the rules that every change to it has to follow.
import server/saved_state { Tx }
import server/store
import ./solution { Title }

pub data Course { title: Title }

pub type State { pub courses: store.Table<Text, Course> = store.Table() }
pub State is store.Tables

pub const database = saved_state.Database<State>.new()
pub const administrator_role = 1

pub State is saved_state.Stored {
  keeps_members = true

  fn rules(before: State, after: State, edit tx: Tx) {
    // A new table won't compile until it's listed here.
    State { courses } = after

    by_administrator = courses.all_changes(before.courses, (_, was, _) => {
      was is none and tx.role >= administrator_role
    })

    tx.guard_rule("only an administrator opens a course, and it stays open", by_administrator)
  }
}
