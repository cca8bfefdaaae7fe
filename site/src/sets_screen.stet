// The register: every set, to search, filter and sort.
import fields
import extra/data_table { DataTable, FilterOption }
import ../../share/condition { Status }
import ../../src/cards { SetCard }
import ./layout { Shell }
import ./parts { StatusBadge, effect_text }

data SetRow { id: Text, number: Text, model: Text, status: Status, defects: Text, outlook: Text }

SetRow is fields.Fields

view SetsScreen() at "/sets" in Shell {
  live all_sets = await Server.cards.list()
  live statuses = Status.all.map(status => FilterOption { value: status.name, label: status.label })
  live columns = [
    data_table.column("number", "Set"),
    data_table.column("status", "Status", options: @statuses, cell_class: "card-top"),
    data_table.column("model", "Model", filter: true),
    data_table.column("defects", "Open defects", sortable: false, cell_class: "wrap"),
    data_table.column("outlook", "Effect on teams", sortable: false, searchable: false),
  ]
  live table = data_table.table(@all_sets.map(set_row), row => row.id, @columns)

  <title>"Sets"</title>
  <header>
    <hgroup>
      <h1>"Sets"</h1>
      <p>"Open one to see its history, or to take it for a routine service."</p>
    </hgroup>
  </header>
  <DataTable table={@table} label="Sets" empty="The chief hasn't added any sets yet.">
    view cell(row, field) {
      match field {
        "number" => <a class="row-link" href="/sets/{row.id}">{row.number}</a>
        "status" => <StatusBadge status={row.status}/>
        else => "{@table.cell_text(row, field)}"
      }
    }
  </DataTable>
}

fn set_row(card: SetCard) -> SetRow {
  change = if card.status.counts { "Without it" } else { "Once it's back" }
  SetRow {
    id: card.id,
    number: card.number,
    model: card.model,
    status: card.status,
    defects: card.defects.map(defect => defect.description).join("; "),
    outlook: if card.status is :retired {
      ""
    } else if card.stays_unusable {
      "It won't count once it's signed in"
    } else {
      "{change}: {effect_text(card.effect).lower_ascii()}"
    },
  }
}
