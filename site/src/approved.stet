// The answer that an asker has approved, for as long as it's up or could be put back.
import ../../share/wording { Wording }
import ../../src/conversations { Thread }

pub type Standing = published | retired

// A retired answer has no `public_id` here, since readers can't open it.
pub data Approved { standing: Standing, wording: Wording, public_id: Text? = none }

// The server sends at most one of these two fields, and the rest of the page reads neither.
pub fn approved_in(thread: Thread) -> Approved? {
  if thread.published is some(up) {
    return Approved { standing: :published, wording: up.wording, public_id: up.public_id }
  }

  Approved { standing: :retired, wording: try thread.retired }
}
