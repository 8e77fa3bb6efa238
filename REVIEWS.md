# Reviews

## 2027-01-08, of 16106d7
Two bugs. Nothing that I tried published wording that its asker hadn't approved, brought back an answer
that they had taken down, lost saved data, or showed a conversation to an outsider.

### What I tried
I used the built server, Chromium and a few scenes, and changed no code.
- Asking, drafting, declining, approving, retiring, putting back, and taking down by link, through the page.
- Swapping a draft behind the "Publish" dialog while a word was being saved, on slow, dead and offline
  lines. A take-down link whose reply was lost, and one pressed before the script had come.
- 3,430 random Unicode words, on which the page and the server agreed, and 830 random searches.
- Two advisers and the asker racing over 60 retired answers, and then `kill -9`. A store filled until it
  refused messages, and then a restart.
- Joining over an invitation, an ADMIN_EMAIL that's taken, extreme page numbers, the longest
  conversations and drafts, and a search of 1,000 Chinese answers.

### Bugs
**1. Two drafts can freeze the asker's page for three minutes, with "Take it down" out of reach.**
- *Input:* Priya has an ordinary answer up. Helen, her adviser, sends a revision whose answer is `!,`
  2,500 times, and then one whose answer is `?,` 2,500 times. Each is within the 5,000 characters. Priya
  loads `/conversations/ID` by its address in Chromium, with or without `?part=sharing`.
- *Right:* the page answers within seconds. SPEC.md lets her take the answer down at any time, and what
  her adviser sends shouldn't hold that up.
- *Seen:* the tab took no click for about 170 to 190 s, in three runs. The take-down then worked. With
  `a,` and `b,` it was 45 s, and with `一的` and `二的` 50 s.
- *How far it goes:* it took repetitive text, so an adviser would have to mean it. English prose and tables
  of that length caused no wait, and Chinese-like text up to 2 s. Opening the conversation from "My
  questions" took 4 to 8 s with the same two drafts.

**2. An asker is mailed about a draft that they have already read and approved.** This one is small.
- *Input:* Priya presses "Review the draft", declines it, and stays on "Public version". Helen sends
  draft 2, which appears there. Priya approves it within a minute, and goes to "My questions".
- *Right:* no mail, and nothing marked as new. By NOTES.md, it's a draft that's *unread* after ten minutes
  that brings a mail, and she has just approved every word of this one.
- *Seen:* ten minutes later, in a scene, she got the mail. "My questions" showed 1, and the conversation
  was marked "New". The built server marks it so too. The mail matters a little, since it tells anyone who
  sees her work mailbox that she uses the app.

### For the owner to decide
I saw each of these. Most are limits that README.md or NOTES.md gives, but they could hurt someone.
- **A stranger can read every answer.** As shipped, x@elsewhere.example joined, and got the answers and
  the advisers' names.
- **A leaver with no link doesn't have the last word.** Once disabled, Priya couldn't take her answer down.
  Helen retired it with the reason "The leaver asked", and Omar, whose list shows no reason, put it back.
  This is the open question in NOTES.md.
- **Some forms of a listed word are published.** Each of these drafts was approved:

  | Listed | In the draft |
  |-|-|
  | HR, or PA | HRBP, or PAs |
  | nightshift, or `"night shift"` typed with its quotes | night shifts |
  | Women's Network | womens networks |
  | Müller | Mueller |
  | Leeds | Leeds with a Cyrillic "е", or stored backwards under a right-to-left mark |

- **A list doesn't follow a change of name.** After Priya Shah was renamed Priya Patel, "Ms Patel asked"
  could be approved in a conversation that she had begun earlier.
- **The log shows who approved an answer, and when,** to anyone who can read it.
- **There's no quota.** With 256 MB, one employee sent messages until the server refused them, in 11 s.
  Signing in, taking down and putting back still worked.
- **A reopened question can wait with no mail to anyone.** Priya asked whoever is free, settled it a minute
  later, and reopened it after an hour. It was unread on Helen's desk, and two days brought her no mail.
- **"note" finds every answer that says "not",** since NOTES.md's rule makes them forms of each other. So
  "sick note" will bring up much that's beside the point.
- **At 320 px the account menu, which has "Sign out", runs off the side of the screen.**
