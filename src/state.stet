// The stored data, and the rules that every change to it has to pass.
import server/saved_state { Tx }
import server/store
import ./capture { PreTrigger }

pub const admin_role = 1

// A name is used as it is in addresses and in the names of downloads.
pub type DriveName = Text
  where 1 <= it.size <= 64 and it.bytes.all(c => c.is_letter() or c.is_digit() or c is '-' | '_'),
    "must be 1 to 64 letters, digits, hyphens or underscores"

pub data Drive { pre_trigger: PreTrigger }

pub type State { pub drives: store.Table<DriveName, Drive> = store.Table() }
pub State is store.Tables

pub const database = saved_state.Database<State>.new()

pub State is saved_state.Stored {
  keeps_members = true

  fn rules(before: State, after: State, edit tx: Tx) {
    // A new table won't compile until it's listed here.
    State { drives } = after

    by_admin = drives.all_changes(before.drives, (_, _, _) => tx.role >= admin_role)
    tx.guard_rule("only an admin changes a drive", by_admin)
  }
}
