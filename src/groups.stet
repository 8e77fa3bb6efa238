// Groups of words that mean the same, which the team keeps so that a search for one finds the
// others.
import calls { Seen }
import server/backend { Staff, Tx }
import ../share/reading { words_in }
import ./state { Phrase, State, Synonyms, max_groups }

pub data Group { key id: Text, entries: List<Text> }

// The oldest comes first.
export query list(_: Staff, db: State) -> List<Group> {
  db.groups.all().map(row => shown(row.key(), row.value()))
}

fn shown(id: Text, saved: Synonyms) -> Group {
  Group { id, entries: saved.entries.map(it => Text(it)) }
}

export mutation add(_: Staff, edit db: State, edit tx: Tx, entries: List<Text>) {
  if db.groups.size() >= max_groups {
    fail calls.invalid("There can be up to 100 groups. Remove one first.")
  }

  db.groups.insert(tx.new_id(), checked(entries))
}

export mutation change(_: Staff, edit db: State, seen: Seen<Group>, entries: List<Text>) {
  check_unchanged(db, seen)
  db.groups.put(seen.value.id, checked(entries))
}

export mutation remove(_: Staff, edit db: State, seen: Seen<Group>) {
  check_unchanged(db, seen)
  db.groups.remove(seen.value.id)
}

fn check_unchanged(db: State, seen: Seen<Group>) {
  id = seen.value.id
  saved = db.groups.get(id) else fail calls.not_found("Someone has removed this group.")
  seen.check_unchanged(
    shown(id, saved),
    message: "Someone has changed this group meanwhile. Look at it again first.",
  )
}

// Keeps the first of any entries that have equal words.
fn checked(typed: [Text]) -> Synonyms {
  var entries = List<Phrase>(), listed = Set<List<Text>>()
  for text in typed {
    entry = Phrase.of(text) else fail calls.invalid("An entry can have up to 40 characters.")
    words = words_in(entry).map(word => copy word.letters)
    if words.is_empty() {
      fail calls.invalid("Each entry needs a word, and “{entry}” has none.")
    }

    if listed.add(words) { entries.push(entry) }
  }

  if not (2 <= entries.size <= 10) {
    fail calls.invalid("A group needs 2 to 10 different entries.")
  }

  Synonyms { entries }
}
