// The tests behind `State.rules`. Each compares the rows before and after a change, and none shares
// its code with the mutations that it holds to account.
import server/private_rows { Private }
import ./state { State }

// A rule has to see every row, whoever made the change.
fn unlock<T: Copy + Owned>(stored: Private<T>) -> T {
  copy (stored.read(private_rows.read_as(stored.owner)) else never)
}

pub fn asked_in_own_name(before: State, after: State, user_id: Str) -> Bool {
  after.conversations.all_changes(before.conversations, (_, old_row, new_row) => {
    now = unlock(new_row else return false)
    was = unlock(old_row else return now.asker_id == user_id)
    now.asker_id == was.asker_id
  })
}

pub fn history_is_honest(before: State, after: State, user_id: Str) -> Bool {
  after.entries.all_changes(before.entries, (_, old_row, new_row) => {
    old_row is none and new_row is some(added) and unlock(added).author_id == user_id
  })
}
