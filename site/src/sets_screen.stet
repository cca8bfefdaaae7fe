// The register: every set, to search, filter and sort.
import fields
import time { Date }
import extra/data_table { DataTable, FilterOption }
import ../../share/condition { Status, stays_out }
import ../../src/account
import ../../src/cards { SetCard }
import ./layout { Shell }
import ./parts { Day, StatusBadge, effect_text, statuses }
import ./schedule_forms { LastServiceForm }

data SetRow {
  id: Text,
  number: Text,
  model: Text,
  status: Status,
  due_on: Date?,
  defects: Text,
  effect_on_teams: Text,
  card: SetCard,
}

SetRow is fields.Fields

view SetsScreen() at "/sets" in Shell {
  live all_sets = await Server.cards.list()
  live me = await Server.account.me()
  live options = Status.all.map(status => FilterOption { value: status.name, label: status.label })
  live columns = [
    data_table.column("number", "Set"),
    data_table.column("status", "Status", options: @options, cell_class: "card-top"),
    data_table.column("model", "Model", filter: true),
    data_table.column("due_on", "Service due", searchable: false),
    data_table.column("defects", "Open defects", sortable: false, cell_class: "wrap"),
    data_table.column("effect_on_teams", "Effect on teams", sortable: false, searchable: false),
  ]
  live table = data_table.table(
    @all_sets.map(set_row),
    row => row.id,
    @columns,
    selectable: @me.role is :chief,
  )
  live chosen = @table.selected_rows()
  var is_dating = false

  <title>"Sets"</title>
  <header>
    <hgroup>
      <h1>"Sets"</h1>
      <p>
        "Open one to see its history, or to take it for a routine service."
        if @me.role is :chief { " Tick several to enter their last service." }
      </p>
    </hgroup>
  </header>
  <DataTable table={@table} label="Sets" empty="The chief hasn't added any sets yet.">
    view cell(row, field) {
      match field {
        "number" => <a class="row-link" href="/sets/{row.id}">{row.number}</a>
        "status" => for i, status in statuses(row.card) key i {
          if i > 0 { " " }
          <StatusBadge status={status}/>
        }
        "due_on" => if row.due_on is some(day) { <Day day={day}/> }
        else => "{@table.cell_text(row, field)}"
      }
    }
    view buttons() {
      if @me.role is :chief {
        <button disabled={@chosen.is_empty()} on.click={@is_dating = true}>
          "Enter last service"
        </button>
      }
    }
  </DataTable>
  if @is_dating {
    <LastServiceForm
      chosen={@chosen.map(row => row.card)}
      on.save={@table.clear_selection()}
      on.close={@is_dating = false}
    />
  }
}

fn set_row(card: SetCard) -> SetRow {
  change = if card.status.counts { "Without it" } else { "Once it's back" }
  SetRow {
    id: card.id,
    number: card.number,
    model: card.model,
    status: card.status,
    due_on: card.due_on,
    defects: card.defects.map(defect => defect.description).join("; "),
    effect_on_teams: if card.status is :retired {
      ""
    } else if stays_out(card.stays_unusable, card.stays_overdue) {
      "It won't count once it's signed in"
    } else {
      "{change}: {effect_text(card.effect).lower_ascii()}"
    },
    card,
  }
}
