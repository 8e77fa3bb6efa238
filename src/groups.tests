import tasks
import test_tabs { BrowserTab, css }
import server/scenarios { TestClient, anonymous, becomes_true, kill, start, wait }
import ./account { joined }
import ./main { play }
import ./people { demote, invited }

with scenarios, test_tabs

pub fn listed(adviser: TestClient) -> List<Text> {
  adviser.send(Server.groups.list()).map(group => group.entries.join(", "))
}

pub fn first_seen(adviser: TestClient) -> Seen<Group> {
  Seen.of(adviser.send(Server.groups.list())[0])
}

fn numbered(count: Int) -> List<Text> { List.filled_by(count, i => Text("word {i}")) }

test "any adviser adds, changes and removes groups, and they're saved" {
  play(() => {
    ((helen, _), (omar, _)) = (invited("Helen", :adviser), invited("Omar", :adviser))
    expect listed(helen).is_empty()
    helen.send(Server.groups.add(["holiday", "annual leave", "Annual-LÉAVE!", "holidays"]))
    helen.send(Server.groups.add(["vacation", "PTO"]))
    kill()
    start([])
    expect listed(omar) == ["holiday, annual leave, holidays", "vacation, PTO"]

    omar.send(Server.groups.change(first_seen(omar), ["holiday", "vacation"]))
    expect listed(helen) == ["holiday, vacation", "vacation, PTO"]
    omar.send(Server.groups.remove(first_seen(omar)))
    expect listed(helen) == ["vacation, PTO"]
  })
}

test "a group that's outside the limits is refused with a reason, and one that's at them isn't" {
  play(() => {
    (helen, _) = invited("Helen", :adviser)
    helen.send(Server.groups.add(["é".repeat(40), "x"]))
    helen.send(Server.groups.add(numbered(10) + ["WORD 0"]))
    before = listed(helen)
    refused: [(List<Text>, Str)] = [
      (["Holiday", "holiday!"], "A group needs 2 to 10 different entries."),
      ([], "A group needs 2 to 10 different entries."),
      (numbered(11), "A group needs 2 to 10 different entries."),
      (["holiday", "leave", "?"], "Each entry needs a word, and “?” has none."),
      (["holiday", "leave", "x".repeat(41)], "An entry can have up to 40 characters."),
    ]
    for (entries, reason) in refused {
      expect helen.send(Server.groups.add(entries)) fails e and e.message == reason
      expect helen.send(Server.groups.change(first_seen(helen), entries)) fails e
        and e.message == reason
    }

    expect before.size == 2 and listed(helen) == before
  })
}

test "of three advisers who add the 100th group at once, one succeeds" {
  play(() => {
    team = ["Helen", "Omar", "Ines"].map(name => invited(name, :adviser).0)
    adding = Server.groups.add(numbered(2))
    for _ in 0..99 { team[0].send(adding) }
    statuses = tasks.map_index(team.size, i => team[i].post_call(adding).status())
    expect statuses.count(it => it == 200) == 1 and statuses.all(it => it < 500)
    expect team[0].send(adding) fails e and e.message.starts_with("There can be up to 100 groups.")
    team[0].send(Server.groups.change(first_seen(team[0]), ["pay", "salary"]))
    expect listed(team[0]).size == 100
  })
}

test "a group can't be changed or removed over someone else's change" {
  play(() => {
    ((helen, _), (omar, _)) = (invited("Helen", :adviser), invited("Omar", :adviser))
    helen.send(Server.groups.add(["holiday", "vacation"]))
    opened = first_seen(helen)
    late = [Server.groups.change(opened, ["holiday", "PTO"]), Server.groups.remove(opened)]
    omar.send(Server.groups.change(opened, ["holiday", "annual leave"]))
    for call in late {
      expect helen.send(call) fails e and e.message.contains("has changed")
    }

    expect listed(helen) == ["holiday, annual leave"]

    omar.send(Server.groups.remove(first_seen(omar)))
    for call in late {
      expect helen.send(call) fails e and e.message.contains("has removed")
    }

    expect listed(helen).is_empty()
  })
}

test "of two changes and a removal of one group at once, just one is saved" {
  play(() => {
    team = ["Helen", "Omar", "Ines"].map(name => invited(name, :adviser).0)
    team[0].send(Server.groups.add(["holiday", "vacation"]))
    opened = first_seen(team[0])
    racing = [
      Server.groups.change(opened, ["holiday", "PTO"]),
      Server.groups.change(opened, ["holiday", "leave"]),
      Server.groups.remove(opened),
    ]
    first = each(0..3)
    statuses = tasks.map_index(3, i => {
      scenarios.wait(1ms * Int(i != first))
      team[i].post_call(racing[i]).status()
    })

    outcomes: [List<Text>] = [["holiday, PTO"], ["holiday, leave"], []]
    expect statuses.count(it => it == 200) == 1
    expect listed(team[0]) == outcomes[statuses.find(200) else never]
  })
}

test "a visitor, an employee and a former adviser can neither read nor change the groups" {
  play(() => {
    ((helen, _), (omar, _)) = (invited("Helen", :adviser), invited("Omar", :adviser))
    omar.send(Server.groups.add(["holiday", "vacation"]))
    opened = first_seen(omar)
    demote("omar")
    changes = [
      Server.groups.add(["pay", "salary"]),
      Server.groups.change(opened, ["pay", "salary"]),
      Server.groups.remove(opened),
    ]
    for (outsider, status) in [(anonymous(), 401), (joined("Marek"), 403), (omar, 403)] {
      expect outsider.post_call(Server.groups.list()).status() == status
      for call in changes { expect outsider.post_call(call).status() == status }
    }

    expect listed(helen) == ["holiday, vacation"]
  })
}

// ## The screen

fn enter(tab: BrowserTab, entry: Str) {
  tab.type("Add an entry", entry)
  tab.press_in("Add an entry", "enter")
}

test "an adviser adds a group, is told why one is refused, changes it and removes it" {
  play(() => {
    (helen, _) = invited("Helen", :adviser)
    tab = helen.open_tab("/")
    tab.click("Words")
    expect tab.screen().contains("There are no groups yet.")
    tab.click("Add a group")
    enter(tab, "holiday")
    tab.click("Save")
    expect tab.has_text(css("dialog"), "A group needs 2 to 10 different entries.")

    // The last entry counts without Enter.
    tab.type("Add an entry", "annual leave, vacation")
    tab.click("Save")
    expect tab.texts(css("tbody .badge")) == ["holiday", "annual leave", "vacation"]

    tab.click("Change holiday, annual leave, vacation")
    tab.click("Change")
    tab.click(css(".chip:nth-child(1) .chip-remove"))
    enter(tab, "PTO")
    tab.click("Save")
    expect listed(helen) == ["annual leave, vacation, PTO"]

    tab.click("Change annual leave, vacation, PTO")
    tab.click("Remove")
    tab.click("Remove it")
    expect listed(helen).is_empty() and tab.count(css("tbody .badge")) == 0
  })
}

test "the page can't change or remove a group that was changed after it was opened" {
  play(() => {
    ((helen, _), (omar, _)) = (invited("Helen", :adviser), invited("Omar", :adviser))
    helen.send(Server.groups.add(["holiday", "vacation"]))
    tab = helen.open_tab("/groups")
    (opening, pressing) = each(("Change", "Save"), ("Remove", "Remove it"))
    tab.click("Change holiday, vacation")
    tab.click(opening)
    omar.send(Server.groups.change(first_seen(omar), ["holiday", "annual leave"]))
    wait(3s)
    if opening == "Change" { enter(tab, "PTO") }
    tab.click(pressing)
    expect tab.screen().contains("changed") and listed(helen) == ["holiday, annual leave"]
  })
}

test "the screen is only for advisers, and closes on one who is demoted" {
  play(() => {
    (helen, _) = invited("Helen", :adviser)
    helen.send(Server.groups.add(["holiday", "vacation"]))
    for outsider in [anonymous(), joined("Marek")] {
      tab = outsider.open_tab("/groups")
      expect not tab.is_visible("Add a group") and not tab.received_text().contains("vacation")
    }

    expect not joined("Ines").open_tab("/").is_visible("Words")
    tab = helen.open_tab("/groups")
    expect tab.is_visible("vacation")
    demote("helen")
    expect becomes_true(5s, () => not tab.is_visible("vacation"))
  })
}
