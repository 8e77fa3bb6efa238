// The team's groups of words that mean the same. For anyone else the query is refused.
import calls { Seen }
import fields
import icons { Icon }
import extra/data_table
import widgets/combobox { MultiSelect, Option }
import widgets/dialog
import widgets/menus
import ../../src/groups { Group }
import ./shell { Shell }

type Editing = adding | changing(Group)

view GroupsScreen() at "/groups" in Shell {
  live saved = await Server.groups.list()
  var editing: Editing? = none

  <title>"Words that mean the same"</title>
  <header>
    <hgroup>
      <h1>"Words that mean the same"</h1>
      <p>"A search for one entry of a group also finds the answers that have any of its others."</p>
    </hgroup>
    <button class="primary" on.click={@editing = :adding}>"Add a group"</button>
  </header>
  <GroupTable saved={@saved} on.change={@editing = :changing(value)}/>
  match @editing {
    some(:adding) => <GroupDialog key={1} opened={none} on.close={@editing = none}/>
    some(:changing(group)) => <GroupDialog
      key={group.id}
      opened={group}
      on.close={@editing = none}
    />
    none => {}
  }
}

data Row { id: Text, entries: Text }

Row is fields.Fields

fn listed(group: Group) -> Text { group.entries.join(", ") }

view GroupTable(saved: List<Group>, on.change: Group) {
  live rows = saved.map(group => Row { id: group.id, entries: listed(group) })
  live columns = [data_table.column("entries", "Entries"), data_table.actions_column("Actions")]
  live table = data_table.table(@rows, row => row.id, @columns, default_sort: "entries")

  <data_table.Search table={@table}/>
  <data_table.Table
    table={@table}
    label="Groups"
    empty="There are no groups yet. One might be “holiday, annual leave, vacation”."
  >
    view cell(row, field) {
      group = saved.first_where(it => it.id == row.id) else return
      if field == "actions" {
        <GroupMenu group={group} on.change={on.change(group)}/>
      } else {
        <div class="row entries">
          for entry in group.entries { <span class="badge">{entry}</span> }
        </div>
      }
    }
  </data_table.Table>
  <data_table.Footer table={@table}/>
}

view GroupMenu(group: Group, on.change) {
  live decision = calls.deciding_on(group)

  fn remove() {
    detail: Text = "A search will no longer take these for the same: {listed(group)}."
    if await dialog.confirm(
      "Remove this group?",
      detail: detail,
      accept: "Remove it",
      is_destructive: true,
    ) {
      await Server.groups.remove(@decision.seen)
    }
  }

  <menus.Menu class="ghost icon" aria-label="Change {listed(group)}">
    view label() { <Icon name={icons.ellipsis}/> }
    <menus.MenuItem on.click={on.change()}>"Change"</menus.MenuItem>
    <menus.MenuItem on.click={await remove()}>"Remove"</menus.MenuItem>
  </menus.Menu>
}

// `opened` is the group as it was when this opened, so a save can't undo a change made since then.
view GroupDialog(opened: Group?, on.close) {
  var entries: List<Text> = opened?.entries else []

  fn save() {
    if opened is some(group) {
      // allow(unchecked-edit): No refresh changes `opened`.
      await Server.groups.change(Seen.of(group), @entries)
    } else {
      await Server.groups.add(@entries)
    }

    await on.close()
  }

  <dialog.Dialog aria-label="Group" on.close={on.close()}>
    <form on.submit={await save()}>
      <h2>
        if opened is none { "Add a group" } else { "Change this group" }
      </h2>
      <MultiSelect
        aria-label="Add an entry"
        placeholder="Type one, then Enter"
        allows_custom={true}
        options={[]}
        chosen={@entries.map(entry => Option { value: entry, label: entry })}
        on.change={@entries = value.map(option => copy option.value)}
      />
      <small class="muted">"List 2 to 10 words or phrases, of up to 40 characters each."</small>
      <footer>
        <button type="button" on.click={on.close()}>"Cancel"</button>
        <button class="primary">"Save"</button>
      </footer>
    </form>
  </dialog.Dialog>
}
