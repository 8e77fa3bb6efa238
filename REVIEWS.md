# Reviews

## 2027-01-08, of 16106d7
Two bugs. Nothing that I tried published wording that its asker hadn't approved, brought back an answer
that they had taken down, lost saved data, or showed a conversation to an outsider.

### What I tried
I used the built server, Chromium and a few scenes, and changed no code.
- Asking, drafting, declining, approving, retiring, putting back, and taking down by link, through the page.
- Swapping a draft behind the "Publish" dialog while a word was being saved, on slow, dead and offline
  lines. A take-down link whose reply was lost, and one pressed before the script had come.
- 3,430 random Unicode words, on which the page and the server agreed, and 830 random searches.
- Two advisers and the asker racing over 60 retired answers, and then `kill -9`. A store filled until it
  refused messages, and then a restart.
- Joining over an invitation, an ADMIN_EMAIL that's taken, extreme page numbers, the longest
  conversations and drafts, and a search of 1,000 Chinese answers.

### Bugs
**1. Two drafts can freeze the asker's page for three minutes, with "Take it down" out of reach.**
- *Input:* Priya has an ordinary answer up. Helen, her adviser, sends a revision whose answer is `!,`
  2,500 times, and then one whose answer is `?,` 2,500 times. Each is within the 5,000 characters. Priya
  loads `/conversations/ID` by its address in Chromium, with or without `?part=sharing`.
- *Right:* the page answers within seconds. SPEC.md lets her take the answer down at any time, and what
  her adviser sends shouldn't hold that up.
- *Seen:* the tab took no click for about 170 to 190 s, in three runs. The take-down then worked. With
  `a,` and `b,` it was 45 s, and with `一的` and `二的` 50 s.
- *How far it goes:* it took repetitive text, so an adviser would have to mean it. English prose and tables
  of that length caused no wait, and Chinese-like text up to 2 s. Opening the conversation from "My
  questions" took 4 to 8 s with the same two drafts.

**2. An asker is mailed about a draft that they have already read and approved.** This one is small.
- *Input:* Priya presses "Review the draft", declines it, and stays on "Public version". Helen sends
  draft 2, which appears there. Priya approves it within a minute, and goes to "My questions".
- *Right:* no mail, and nothing marked as new. By NOTES.md, it's a draft that's *unread* after ten minutes
  that brings a mail, and she has just approved every word of this one.
- *Seen:* ten minutes later, in a scene, she got the mail. "My questions" showed 1, and the conversation
  was marked "New". The built server marks it so too. The mail matters a little, since it tells anyone who
  sees her work mailbox that she uses the app.

### For the owner to decide
I saw each of these. Most are limits that README.md or NOTES.md gives, but they could hurt someone.
- **A stranger can read every answer.** As shipped, x@elsewhere.example joined, and got the answers and
  the advisers' names.
- **A leaver with no link doesn't have the last word.** Once disabled, Priya couldn't take her answer down.
  Helen retired it with the reason "The leaver asked", and Omar, whose list shows no reason, put it back.
  This is the open question in NOTES.md.
- **Some forms of a listed word are published.** Each of these drafts was approved:

  | Listed | In the draft |
  |-|-|
  | HR, or PA | HRBP, or PAs |
  | nightshift, or `"night shift"` typed with its quotes | night shifts |
  | Women's Network | womens networks |
  | Müller | Mueller |
  | Leeds | Leeds with a Cyrillic "е", or stored backwards under a right-to-left mark |

- **A list doesn't follow a change of name.** After Priya Shah was renamed Priya Patel, "Ms Patel asked"
  could be approved in a conversation that she had begun earlier.
- **The log shows who approved an answer, and when,** to anyone who can read it.
- **There's no quota.** With 256 MB, one employee sent messages until the server refused them, in 11 s.
  Signing in, taking down and putting back still worked.
- **A reopened question can wait with no mail to anyone.** Priya asked whoever is free, settled it a minute
  later, and reopened it after an hour. It was unread on Helen's desk, and two days brought her no mail.
- **"note" finds every answer that says "not",** since NOTES.md's rule makes them forms of each other. So
  "sick note" will bring up much that's beside the point.
- **At 320 px the account menu, which has "Sign out", runs off the side of the screen.**

## 2027-01-08, second review, of 803b901
Two more bugs. The code is the same as above, so I looked elsewhere, and didn't retry those two.

### What I tried
I used the built server, Chromium and one scene, and changed no code here. These found only what's below.
- Typing, pasting and correcting forbidden words. Losing the line or the server during a word, a reply, a
  draft and a take-down, with the other part of the conversation showing.
- A draft that changes while it's being read or edited. Back after a sign-out, a session that ends under a
  dialog, eight tabs, forms with no script, and a search typed on a slow line or by an input method.
- Markup, control characters and lone accents in names, messages and drafts.
- Invitations and reset links that were outranked, disabled, withdrawn or out of date. Two admins demoting
  each other 200 times, repeated calls, calls from another site, and probing for who has an account.
- A mail relay that refused, deferred or hung on some recipients, with `kill -9` while mail was waiting.
- Data from the builds at 9a9bcbd and eeab5ad, and going back to those. Data files that were cut short,
  damaged, linked, replaced in use, or opened by a second server.
- 500 imitated tabs on 1,000 answers, under which a reply or a take-down took less than 0.1 s.
- README.md's steps for going online, in a copy. The tools for `--verify`'s last check and for `stet deploy
  docker` weren't installed, so I tried neither those nor out/backup.

### Bugs
**1. A forbidden word can be lost with no error, and a draft that has it is then published.**
- *Input:* Priya is on "Public version" when her line drops for 35 s. She presses the suggestion "+ Leeds",
  sees it join her list, and goes to "Conversation". Once the line is back she goes to "My questions".
  Helen then sends the draft "Even in Leeds."
- *Right:* Priya is told that the word wasn't saved, wherever she is, since she saw it listed and will rely
  on it. A reply, a draft and a take-down that I lost behind the other part each left such a notice.
- *Seen:* "Waiting for the server", and then "This page couldn't be brought up to date. It will keep
  trying." That went when the line came back, as if all had been saved. The draft said "None of the words
  to keep out is in this draft", and her approval published it.
- *It can also leave an answer up.* With "Leeds" in her published answer, she confirmed "Save and take the
  answer down". It stayed up, and no notice was left. A server that was stopped for 40 s did the same,
  though that showed "may not have been saved" until it was back.
- *How far it goes:* a 20 s gap lost nothing. The error does show if she stays on "Public version". A word
  that she typed, and didn't pick, was quoted in a notice that stayed.

**2. The app can't be released by README.md's steps once it's set up for the open internet.**
- *Input:* set `anyone_may_join` to false in share/joining.stet, as NOTES.md says to, and change nothing
  else. Run `stet release --verify --target x86_64-linux-gnu`, as README.md says to.
- *Right:* a release is built, as it is with the setting left true. This setting is the app's one way to
  keep strangers from reading the answers.
- *Seen:* "The release wasn't built." Three tests fail, at src/drafts.tests:64, src/talking.tests:150 and
  src/talking.tests:173, so the gate would be red too. The other 197 in src/ pass.

### For the owner to decide
I saw each of these, and none is in the list above.
- **Whoever can read someone's work mail can read their conversations,** by resetting their password.
- **Two advisers with one name look the same to an asker.** The admin renamed themselves "Helen", and the
  Ask screen offered "Only Helen" twice. The first sent Priya's question to the admin, and her screen said
  that admins can't open it.
- **A question can wait unseen after its adviser leaves.** With Helen disabled, "My questions" still said
  "With your adviser". Priya's next message was accepted, and two days brought nobody a mail. She's only
  told inside the conversation.
- **One Backspace too many takes a name off the list.** Priya typed "Yr", pressed it three times, and typed
  "York". Her list then had "ShahYork" in place of "Shah", and "Ms Shah asked this" could be approved.
- **Some pasted lists stop nothing.** "1. Leeds" and "Leeds/York" didn't stop "Leeds", and "北京，上海" didn't
  stop "北京", since each is taken for one phrase.
- **A family name of one character isn't listed.** 王 小明's list began with just "小明", and "王先生" was approved.
- **Older data undoes a take-down.** With an earlier copy of the data folder, the answer was up again, and
  the link that had taken it down was refused as wrong. Cutting 200 bytes off the store's log brought an
  answer back too, with a warning in the server's log. README.md's advice on backups doesn't mention this.
- **Mail about anything but a message or a draft depends on timing.** Priya read Helen's reply, and was
  mailed if Helen settled 2 minutes later, but not 12. Helen got no mail when a draft was declined with a
  request to reword it.
