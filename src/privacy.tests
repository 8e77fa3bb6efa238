import server/scenarios { served_routes }
import ./main { play }

// These are the cases of PrivateCall and PublicCall, and the take-down by link.
const proved: List<Text> = [
  "conversations/thread", "conversations/asker_email", "conversations/reply",
  "conversations/settle", "conversations/reopen", "inbox/mark_read", "advisers/pick_up",
  "advisers/move_to", "drafts/propose", "drafts/withdraw", "drafts/decline", "drafts/approve",
  "drafts/take_down", "drafts/new_take_down_link", "drafts/change_words", "answers/browse",
  "answers/related", "answers/one", "answers/set_helped", "answers/retire",
  "answers/recently_retired", "answers/put_back", "drafts/take_down_by_link",
]

// These take no conversation's id, and are left to the two-worlds tests in access.tests.
const tested: List<Text> = [
  "conversations/ask", "inbox/asked", "inbox/desk", "inbox/attention", "advisers/list",
  "account/me", "account/join", "account/sign_in", "account/change_password", "people/list",
  "people/invite", "people/withdraw", "people/set_role", "people/rename", "people/set_disabled",
  "reset/send_link", "reset/set_password", "sign_out", "session", "live", "groups/list",
  "groups/add", "groups/change", "groups/remove",
]

test "a new export isn't left out of the privacy proofs unnoticed" with scenarios {
  play(() => {
    served =
      served_routes().filter_map(((_, path)) => path.strip_prefix("/_calls/").map(it => Text(it)))
    expect served.sorted() == (proved + tested).sorted()
  })
}
