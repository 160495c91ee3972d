import email { Email }
import fields
import extra/data_table { DataTable }
import ../rules/explanation { verdict }
import ../rules/plan { Plan }
import ../state
import ./why { explain }

data Person { address: Email, name: Text, status: Text, batch: Int?, reason: Text }
pub Person is fields.Fields

fn describe(plan: Plan, address: Email, name: Str) -> Person {
  answer = verdict(plan, address)
  batch = if answer is :included(at, _) { some(at + 1) } else { none }
  Person {
    address,
    name,
    status: if batch is none { "Out" } else { "In" },
    batch,
    reason: answer.reason(plan),
  }
}

pub view People() {
  live people =
    state.names.map((address, _) => describe(state.planned, address, state.label_of(address)))
  live columns = [
    data_table.column("name", "Person", cell_class: "wrap", also_shows: ["address"]),
    data_table.column("status", "In or out", filter: true, searchable: false),
    data_table.column("batch", "Batch"),
    data_table.column("reason", "Why", filter: true, cell_class: "wrap"),
  ]
  live table =
    data_table.table(@people, person => "{person.address}", @columns, default_sort: "name")

  <div class="paper everyone">
    <DataTable table={@table} label="Everyone on your lists" empty="Nobody is on any list yet.">
      view cell(person, field) {
        match field {
          "name" => {
            <button class="link" on.click={explain(person.address)}>{person.name}</button>
            if person.name != "{person.address}" { <p class="hint">"{person.address}"</p> }
          }
          "status" => <span class="badge" class.success={person.batch is not none}>
            {person.status}
          </span>
          else => "{@table.cell_text(person, field)}"
        }
      }
    </DataTable>
  </div>
}
