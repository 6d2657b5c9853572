// The orders on a sheet, with buttons to take one off.
import fields
import extra/data_table { column }
import ../../share/measures { Money }
import ../../share/shares { cutting_cost }
import ../../src/owners { Owner }
import ../../src/sheets { ShownOrder, ShownSheet }
import ./owner_names { OwnerName, email_of, with_email }
import ./shown_sheet { is_turned }
import ./taking_off { RemoveFromSheet, WithdrawButton }
import ./words { PartName, blank_size, money }

data OrderRow { owner: Text, area: Int, quantity: Int, cost: Money, order: ShownOrder }
OrderRow is fields.Fields

fn row_for(order: ShownOrder) -> OrderRow {
  OrderRow {
    owner: order.owner,
    area: order.blank.area(),
    quantity: order.places.size,
    cost: order.cost,
    order,
  }
}

const columns = [
  column("owner", "Member", cell_class: "wrap"),
  column("order.label", "Part", cell_class: "wrap"),
  column("area", "Size"),
  column("quantity", "Pieces"),
  column("cost", "Cost", cell_class: "card-top"),
  data_table.actions_column("Actions", width: 110),
]

pub view OrderTable(sheet: ShownSheet, owners: [Owner], is_steward: Bool) {
  live table = data_table.table(sheet.orders.map(row_for), row => row.order.id, columns)
  var removing: ShownOrder? = none

  <section class="orders">
    <hgroup>
      <h2>"Orders"</h2>
      if not sheet.orders.is_empty() and sheet.stage is not :canceled {
        cutting = cutting_cost(sheet.terms, sheet.orders.sum(order => order.places.size))
        covered = sheet.orders.sum(order => order.cost) - cutting
        plus = if cutting == 0 { "" } else { ", plus {money(cutting)} for cutting" }
        <p>"They cover {money(covered)} of the sheet's {money(sheet.terms.price)}{plus}."</p>
      }
    </hgroup>
    <data_table.Table table={@table} label="Orders" empty="Nobody has ordered from this sheet.">
      view cell(row, field) {
        match field {
          "owner" => <OwnerName owners={owners} id={row.order.owner_id} name={row.owner}/>
          "order.label" => if row.order.label.is_empty() {
            <span class="muted">"Private"</span>
          } else {
            <PartName label={row.order.label} note={row.order.note}/>
          }
          "area" => <Size order={row.order}/>
          "cost" => "{money(row.cost)}"
          "actions" => if sheet.stage is :open {
            if row.order.is_mine {
              <WithdrawButton id={row.order.id} label={row.order.label}/>
            } else if is_steward {
              <button
                class="ghost small"
                aria-label="Remove {row.order.label}"
                on.click={@removing = row.order}
              >
                "Remove"
              </button>
            }
          }
          else => "{@table.cell_text(row, field)}"
        }
      }
    </data_table.Table>
    if @table.page_count > 1 { <data_table.Footer table={@table}/> }
    if @removing is some(order) {
      owner = with_email(order.owner, email_of(owners, order.owner_id))
      <RemoveFromSheet
        key={order.id}
        sheet={sheet}
        order={order}
        owner={owner}
        on.close={@removing = none}
      />
    }
  </section>
}

view Size(order: ShownOrder) {
  turned = order.places.count(place => is_turned(order, place))

  {blank_size(order.blank)}
  if turned > 0 {
    <small class="aside">
      if turned == order.places.size { "Turned" } else { "{turned} turned" }
    </small>
  }
}
