// Every part for sale, with where it fits and what its best chain gains.
import fields
import extra/data_table { DataTable }
import ../rules/cafe { Cafe, Machine }
import ../rules/fit { fit }
import ../rules/offer { Offer, best_for }
import ../rules/parts { Part }
import ../shopping
import ../store
import ./common { PartName, pesos }
import ./layout { Layout }
import ./part_sheet { PartSheet }
import ./wording { specs }

data Row {
  position: Int,
  name: Text,
  kind: Text,
  specs: Text,
  price: Int,
  upgrades: Int,
  seats: Int?,
  price_per_seat: Int?,
}

Row is fields.Fields

fn Row.part(self) -> Part { parts.catalog[@position] }

// With a machine's id, only the parts that would upgrade that machine have rows.
fn rows_for(cafe: Cafe, offers: [Offer], machine_id: Int?) -> List<Row> {
  chosen: read Machine? = cafe.machines.first_where(machine => machine.id == machine_id)
  var rows = List<Row>()
  for position, part in parts.catalog {
    if chosen is some(machine) and not fit(part, machine.build).is_upgrade() { continue }
    best = best_for(part, offers)
    rows.push(Row {
      position,
      name: part.label(),
      kind: part.kind().label,
      specs: specs(part),
      price: part.price(),
      upgrades: cafe.machines.count(machine => fit(part, machine.build).is_upgrade()),
      seats: best?.paid_seats(),
      price_per_seat: best?.price_per_seat(),
    })
  }

  rows
}

view Catalog() at "/catalog" in Layout {
  var machine_id: Int? = none
  var opened: Part? = none
  live columns = [
    data_table.column("name", "Part", width: 185),
    data_table.column("kind", "Kind", filter: true, width: 125, cell_class: "wide-only"),
    data_table.column("specs", "Details", sortable: false, width: 290, cell_class: "wrap"),
    data_table.column("price", "Price", width: 90),
    data_table.column("upgrades", "Upgrade for", width: 120),
    data_table.column("seats", "Chain adds", width: 115),
    data_table.column("price_per_seat", "Per seat", width: 105),
  ]
  live rows = rows_for(store.cafe, shopping.current_offers, @machine_id)
  live table = data_table.table(
    @rows,
    row => row.name,
    @columns,
    default_sort: "price_per_seat",
    is_paged: false,
  )

  // Undo, or another tab, can remove the computer that's chosen.
  task forget_removed_machine {
    restart on store.cafe

    if not store.cafe.machines.any(machine => machine.id == @machine_id) { @machine_id = none }
  }

  <title>"Catalog · Hand-Me-Downs"</title>
  <header>
    <hgroup>
      <h1>"The catalog"</h1>
      <p>
        "The price per seat includes any power supply that the chain needs. Seats that {if shopping.is_trading { "the trades or " } else { "" }}its spares would give for nothing aren't counted. Open a part to see where it fits. They're all made up."
      </p>
    </hgroup>
  </header>
  <DataTable table={@table} label="Parts" style.max-height="70vh">
    view filters() {
      <select aria-label="Computer" value={edit @machine_id}>
        <option value="">"All parts"</option>
        for machine in store.cafe.machines {
          <option value={machine.id}>"Upgrades for {machine.name}"</option>
        }
      </select>
    }
    view cell(row, field) {
      if field == "name" {
        <button class="plain row-link" on.click={@opened = row.part()}>
          <PartName part={row.part()}/>
        </button>
      } else {
        {cell_text(row, field)}
      }
    }
  </DataTable>
  if @opened is some(part) { <PartSheet part={part} on.close={@opened = none}/> }
}

fn cell_text(row: Row, field: Str) -> Text {
  match field {
    "kind" => row.kind
    "specs" => row.specs
    "price" => pesos(row.price)
    "upgrades" => row.upgrades.with_noun("PC", "PCs")
    "seats" => row.seats.map(seats => seats.with_noun("seat", "seats")) else "–"
    else => row.price_per_seat.map(pesos) else "–"
  }
}
