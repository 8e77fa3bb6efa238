// An adviser's conversations, and the questions that wait for anyone on the team.
import icons { Icon }
import extra/data_table { DataTable, FilterOption }
import widgets/relative_time { RelativeTime }
import ../../src/inbox { Stage, Summary }
import ./shell { Shell }
import ./stage_badge { StageBadge, stage_label }

const counted_stages: [Stage] = [:unclaimed, :advisers_turn, :awaiting_approval, :published]

view DeskScreen() at "/desk" in Shell {
  live desk = await Server.inbox.desk()

  <title>"Desk"</title>
  <header>
    <hgroup>
      <h1>"Your desk"</h1>
      <p>"Your conversations, and the questions that any adviser can pick up."</p>
    </hgroup>
    <a class="button" href="/desk/retired"><Icon name={icons.archive}/>"Recently retired"</a>
  </header>
  <dl class="stats">
    for stage in counted_stages {
      <div>
        <dt>{stage_label(stage, false)}</dt><dd>"{@desk.count(it => it.stage == stage)}"</dd>
      </div>
    }
  </dl>
  <DeskTable rows={@desk}/>
}

view DeskTable(rows: List<Summary>) {
  // A conversation whose adviser has left is on no desk.
  live stages = Stage.all
    .filter(it => it is not :adviser_left)
    .map(it => FilterOption { value: it.name, label: stage_label(it, false) })
  live columns = [
    data_table.column("subject", "Question"),
    data_table.column("asker", "From"),
    data_table.column("stage", "Stage", filter: true, options: @stages),
    data_table.column("updated_at", "Last change", searchable: false),
  ]
  live table = data_table.table(rows, row => row.id, @columns)

  <DataTable table={@table} label="Conversations" empty="Nobody is waiting for you.">
    view cell(row, field) {
      match field {
        "subject" => {
          <a class="row-link" href="/conversations/{row.id}">{row.subject}</a>
          if row.is_unread { " " <span class="status primary">"New"</span> }
        }
        "stage" => <StageBadge stage={row.stage} is_asker={false}/>
        "updated_at" => <RelativeTime at={row.updated_at} is_past={true}/>
        else => "{@table.cell_text(row, field)}"
      }
    }
  </DataTable>
}
