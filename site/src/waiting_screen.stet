// The stewards' view of each metal's waiting list. For anyone else the query is refused, and they
// get the error page.
import fields
import extra/data_table { column }
import ../../src/demand { MetalList, WaitingOrder }
import ../../src/owners { Owner }
import ../../src/steward
import ./frame { Shell }
import ./owner_names { OwnerName, email_of, is_disabled, with_email }
import ./taking_off { RemoveFromList }
import ./words { PartName, blank_size, money, percent, plate_size }

data Row { in_line: Int, area: Int, order: WaitingOrder }
Row is fields.Fields

const columns = [
  column("order.owner", "Member", cell_class: "wrap"),
  column("order.label", "Part", cell_class: "wrap"),
  column("area", "Size"),
  column("order.quantity", "Pieces"),
  column("order.limit", "Limit"),
  column("in_line", "In line"),
  data_table.actions_column("Actions", width: 110),
]

view WaitingScreen() at "/waiting" in Shell {
  live demand = await Server.steward.waiting_lists()
  var removing: WaitingOrder? = none

  <title>"Waiting"</title>
  <hgroup>
    <h1>"Waiting"</h1>
    <p>"These are tried, oldest first, whenever a sheet of their metal is opened or gets room."</p>
  </hgroup>
  if @demand.lists.is_empty() { <p class="empty">"No orders are waiting."</p> }
  for list in @demand.lists {
    <MetalSection list={list} owners={@demand.owners} on.remove={@removing = value}/>
  }
  if @removing is some(order) {
    owner = with_email(order.owner, email_of(@demand.owners, order.owner_id))
    <RemoveFromList key={order.id} order={order} owner={owner} on.close={@removing = none}/>
  }
}

fn rows_for(orders: [WaitingOrder]) -> List<Row> {
  List.filled_by(orders.size, i => {
    Row { in_line: i + 1, area: orders[i].blank.area(), order: orders[i] }
  })
}

view MetalSection(list: MetalList, owners: [Owner], on.remove: WaitingOrder) {
  live table =
    data_table.table(rows_for(list.orders), row => row.order.id, columns, is_paged: false)

  <section class="waiting-list">
    <header>
      <hgroup>
        <h2>{list.metal}</h2>
        <p>{summary(list, owners)}</p>
      </hgroup>
      if list.newest is some(sheet) {
        <a class="button" href="/sheets/{sheet.id}/another">"Open another like it"</a>
      }
    </header>
    <data_table.Table table={@table} label="Waiting for {list.metal}">
      view cell(row, field) {
        order = row.order
        match field {
          "order.owner" => <OwnerName owners={owners} id={order.owner_id} name={order.owner}/>
          "order.label" => <PartName label={order.label} note={order.note}/>
          "area" => {
            {blank_size(order.blank)}
            if order.blank.may_turn { <small class="aside">"May be turned"</small> }
          }
          "order.limit" => "{money(order.limit)}"
          "actions" => <button
            class="ghost small"
            aria-label="Remove {order.label}"
            on.click={on.remove(order)}
          >
            "Remove"
          </button>
          else => "{@table.cell_text(row, field)}"
        }
      }
    </data_table.Table>
  </section>
}

fn summary(list: MetalList, owners: [Owner]) -> Text {
  count = list.orders.size.with_noun("order", "orders")
  sheet = list.newest else return "{count}. No sheet is of this metal any more."
  has_disabled = list.orders.any(order => is_disabled(owners, order.owner_id))
  without = if has_disabled { ", without disabled members'" } else { "" }
  "{count}, for {percent(sheet.share)} of the newest sheet ({plate_size(sheet.plate)}){without}."
}
