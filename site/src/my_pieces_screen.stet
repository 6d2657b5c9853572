// Everything that a member has ordered.
import extra/data_table { DataTable, column }
import ../../src/my_pieces { OwnOrder, Progress }
import ./frame { Shell }
import ./taking_off { WithdrawButton }
import ./words { blank_size, money }

const columns = [
  column("label", "Part", cell_class: "wrap"),
  column("metal", "Sheet", cell_class: "wrap"),
  column("blank.width", "Size"),
  column("quantity", "Pieces"),
  column("cost", "Cost"),
  column("progress", "Status", cell_class: "wrap"),
  data_table.actions_column("Actions", width: 130),
]

view MyPiecesScreen() at "/my-pieces" in Shell {
  live orders = await Server.my_pieces.list()
  live table = data_table.table(@orders, order => order.id, columns)

  <title>"My pieces"</title>
  <h1>"My pieces"</h1>
  if @orders.is_empty() {
    <p class="empty">
      "You haven't ordered anything yet. " <a href="/">"Find a sheet with room."</a>
    </p>
    return
  }
  <Totals orders={@orders}/>
  <DataTable table={@table} label="My orders">
    view cell(order, field) {
      match field {
        "metal" => if order.sheet_id is some(sheet_id) {
          <a href="/sheets/{sheet_id}">{order.metal}</a>
        } else {
          {order.metal}
        }
        "blank.width" => "{blank_size(order.blank)}"
        "cost" => "{money(order.cost)}"
        "progress" => <Status order={order}/>
        "actions" => <Action order={order}/>
        else => "{@table.cell_text(order, field)}"
      }
    }
  </DataTable>
}

view Action(order: OwnOrder) {
  if order.progress is :ordered | :waiting {
    <WithdrawButton id={order.id} label={order.label} is_waiting={order.progress is :waiting}/>
  } else if order.progress is :canceled and order.sheet_id is some(sheet_id) {
    <a
      class="button ghost small"
      aria-label="Wait for room for {order.label}"
      href="/sheets/{sheet_id}?again={order.id}"
    >
      "Wait for room"
    </a>
  }
}

view Totals(orders: [OwnOrder]) {
  <dl class="stats">
    <Total title="Ready to collect" orders={orders} among={[:ready]}/>
    <Total title="Being cut" orders={orders} among={[:locked, :cut]}/>
    <Total title="On open sheets" orders={orders} among={[:ordered]}/>
  </dl>
}

view Total(title: Str, orders: [OwnOrder], among: [Progress]) {
  counted = orders.filter(order => among.has(order.progress))

  <div>
    <dt>{title}</dt>
    <dd>{counted.sum(order => order.quantity).with_noun("piece", "pieces")}</dd>
    <dd>{money(counted.sum(order => order.cost))}</dd>
  </div>
}

view Status(order: OwnOrder) {
  match order.progress {
    :ordered => <span class="badge">"Ordered"</span>
    :waiting => <span class="badge hue-4">"Waiting for room"</span>
    :locked => <span class="badge warning">"Waiting to be cut"</span>
    :cut => <span class="badge hue-1">"Cut, not ready yet"</span>
    :ready => <span class="badge success">"Ready to collect"</span>
    :collected => <span class="muted">"Collected"</span>
    :removed => <span class="badge danger">"Removed by a steward"</span>
    :canceled => <span class="badge danger">"Sheet canceled"</span>
  }
  if order.limit is some(limit) { <small class="aside">"Your limit is {money(limit)}"</small> }
  if order.reason is some(reason) { <small class="aside">{reason}</small> }
}
