// The stored data. Rows are kept in memory, and each change is synced to a log on disk before its
// response is sent.
import server/saved_state { Tx }
import server/store
import ./times { Hours }

// The id that the office gives a room or an instrument, such as "hall-1".
pub type Slug = Text
  where 1 <= it.size <= 40 and it.bytes.all(byte => byte is 'a'..='z' | '0'..='9' | '-')

pub type Name = Text where not it.is_blank() and it.size <= 200

pub data Room { name: Name, hours: Hours }

pub type State { pub rooms: store.Table<Text, Room> = store.Table() }
pub State is store.Tables

pub const database = saved_state.Database<State>.new()

// The role that `members.add_admin_from_env` gives the office's account.
pub const office_role = 1

pub State is saved_state.Stored {
  keeps_members = true

  fn rules(before: State, after: State, edit tx: Tx) {
    // A new table won't compile until it's listed here.
    State { rooms } = after

    is_office = tx.role >= office_role
    tx.guard_rule(
      "only the office changes rooms",
      rooms.all_changes(before.rooms, (_, _, _) => is_office),
    )
    tx.guard_rule(
      "at most 200 rooms",
      rooms.size() <= 200,
      message: "There can be at most 200 rooms.",
    )
  }
}
