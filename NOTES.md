# Notes

## Rules that always hold
Who may see and do what:

| Person | Sees | Does |
|-|-|-|
| A visitor | Only the sign-in form, and a take-down link's button | Joins, signs in, or uses a take-down link |
| An employee | The published answers, the advisers' names, and their own conversations | Searches, asks, replies, settles, chooses their adviser, lists forbidden words, approves or declines a draft, takes their answer down, and gets links for that |
| An adviser | The same, and the conversations that they advise on or that wait for any adviser, the list of accounts, the groups of words, and the recently retired answers | Picks up a question, replies, settles, drafts, retires any answer or puts it back, invites employees, and adds, changes and removes groups |
| An admin, who leads the team | No more conversations than any other adviser | What an adviser does, and gives roles, and renames and disables accounts |

1. Nothing is published unless the asker approved that exact wording.
2. The asker can take their answer down at any time: signed in, or by a link that they kept, whatever
   has happened to their account, and even while it's retired. It then takes a new approval to put
   it back.
3. A draft can't be approved if it has one of the asker's forbidden words standing on its own, in any
   mix of capitals, or has anywhere in it one that isn't short, as README.md defines that.
4. No published answer has a word that its asker forbids, even one that they list later, or while it's
   retired. Each change to the list has the answer judged anew by all of its words, even one that went
   up under an older way of finding them.
5. A published answer doesn't show who asked, who advised, or which conversation it came from.
6. Only the asker and their adviser can read a conversation. One that was sent to any adviser can be
   read by all of them, until one picks it up or it's settled. Nobody but those two changes it or
   writes in it, apart from an adviser's note that they retired its answer and why, or put it back.
7. Only the asker can change their forbidden words, or move their conversation to another adviser.
8. Nobody asks or writes as another account, or advises on their own question. A take-down by link
   counts as the asker's, here and in rules 6 and 10, whoever is signed in.
9. What has been said in a conversation is never changed or removed.
10. Only a conversation's adviser sends or withdraws a draft, and only its asker declines one.
11. Only an admin renames someone who has joined. Until then, an adviser can invite them again under
    another name, or withdraw the invitation.
12. Only the asker is ever given a take-down link. It can't be guessed, is never mailed or logged,
    reveals nothing private, and does nothing but that one take-down.
13. What someone searches for is never saved, logged, mailed, put in an address or shown to anyone
    else, unless they send it as a question.
14. Results depend only on the search, the groups and the published answers with their helped counts,
    and show only wording that's published now. So forbidden words play no part in searching.
15. Adding a group never loses a result.
16. Only advisers can see or change the groups.
17. An answer that's put back is just as it was when it was retired, with its address, month, place by
    newest and "This helped me" marks.
18. Only advisers can see the recently retired answers or put one back, and neither tells them who
    asked or advised.
19. A word that an asker has seen on their list stays there until they remove it, or else they're told
    that it wasn't saved.
20. Nothing that an adviser sends can keep an asker from taking their answer down.
21. No message is accepted while its conversation's adviser is off the team.

## Other rules
### Conversations
- Two accounts can have the same name, so an adviser who opens a conversation, even before picking it
  up, sees the asker's email address under its heading.
- Either person can settle or reopen a conversation, but can't settle it over something that their
  screen hasn't shown yet. A settled one still takes messages, if it has an adviser.
- A conversation shows its latest 100 messages and events, with buttons to page through the rest.
  Seeing a page counts as having read the earlier ones.
- While its adviser is disabled or demoted, a conversation is closed to them, refuses only messages, and
  tells its asker to choose another. If it's unsettled and has no draft waiting, its stage is "Choose
  another adviser", in its heading and in "My questions", where it counts as needing its asker.
- A question, a message or a draft that's unread after ten minutes brings a mail with only a link
  to the app, unless its recipient can no longer open that conversation.
- A half-typed message, draft or word isn't stored on the device, so a reload loses it.

### Forbidden words
- The adviser can read the list. It starts with the parts of the asker's name that have two letters or
  digits or more, or else the whole name, and holds up to 50 words or phrases.
- A word is found in a draft's topic, question or answer if it's there with any accents, and with
  hyphens or longer gaps for its spaces, or if its letters and digits alone lie inside one word or spell
  several whole words in a row. Words end at spaces and marks, such as ™ and ². "Łódź" is read as "lodz"
  and "ß" as "ss", even in telling what's short, and an invisible character neither touches nor separates.
- Only a word's Remove button takes it off the list. No key in the box does, and a word can't be
  corrected in place.
- A change that's refused, or may not have been saved, brings a notice that names its words and any
  answer that it should have taken down. That follows the asker through the tab, until they dismiss it
  or save each of those words on that list, in any spelling that counts as the same. So that it outlasts
  a reload, the words are kept in that tab's session storage.
- The asker is warned before a change that would take down their answer, whether it's up or retired.

### Drafts and answers
- A draft can only be sent while the conversation is settled, and replaces any that's waiting. It may
  have a forbidden word, since the asker may choose to drop that word.
- "What has changed" marks words. If two answers differ in over 1,500 words, spaces and marks, it marks
  everything from their first difference to their last.
- A published answer stays up while a revision waits, or if that's declined. A take-down declines a
  waiting revision too, unless it comes from forbidding a word that's in a retired answer.
- An answer shows only the month of its latest approval.
- "This helped me" counts each reader once. A revision of an answer that's up keeps the count and the
  address, and an answer that's taken down loses both.
- A take-down link is shown once, since only its hash is saved. The asker can get more, and each works
  for good, on whatever answer that conversation has. None can be revoked.

### Retired answers
- An adviser who retires an answer isn't told who asked. Its conversation records who retired it and
  why, and who put it back. Putting it back brings no mail.
- "Recently retired" lists every answer that was last retired less than 168 hours ago, latest first,
  apart from those retired before there was a list. It doesn't say who retired one, or why.
- A listed answer is in no search, suggestion or count, and its address doesn't open. Its conversation
  shows it, and its asker can take it down or get a link for that.
- It leaves the list for good, and loses its address and marks, when its time is up, when a revision is
  approved, or when its asker takes it down (rules 2 and 4).
- An adviser gets the same refusal for any answer that isn't listed, whatever the reason. Putting back
  is also refused if the wording isn't what their screen showed.

### Searching
- Questions and answers are searched, and topics' names aren't. Words end, and capitals and accents are
  ignored, just as for forbidden words.
- A search's *terms* are its different words, less the single letters a to z and the common words in
  src/searching.stet. If that leaves none, all count. Text with no words is no search.
- Two words are *forms* of each other if they're equal, or are the same three or more letters, each
  followed by nothing or one of: e, s, es, ed, ing, y, ies, ied, ying, ness. A digit counts as a
  letter, so "P45s" finds "P45".
- A term matches its forms, and any word that contains it, but a short term has to begin that word.
  An answer is found if any term matches.
- A text *has* an entry of a group if forms of the entry's words stand in it in a row, whatever marks
  lie between them. If the search has an entry, and a question or an answer has any entry of that
  group, the terms that made up the typed entry all match there. Groups don't chain, and don't apply
  to a common word that a longer search skips.
- There are up to 100 groups, which apply at once. Each has 2 to 10 entries, of up to 40 characters
  and at least one word. Of entries with equal words, the first is kept. Changing or removing a group
  is refused if it's no longer as the adviser saw it.
- Each change to a search puts it in the order "Best match first": most terms matched, then most
  matched in the question, then most helpful, then newest. Browsing keeps its own order.
- A card highlights the whole words that matched. If any is in the answer, it shows an unbroken stretch
  around the first, with "…" at each cut, and all of that is in sight at any width.
- The Ask screen suggests the best three by the same search, and none before a word is typed.
- "Ask an adviser" follows every search's results. It fills in the subject with the search's first 120
  characters, and sends no question.
- Going back restores a search. A reload, a sign-out, a new tab or a link to all the answers has none.
