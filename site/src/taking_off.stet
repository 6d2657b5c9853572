// The ways in which an order comes off a sheet or a waiting list, each of which asks first.
import widgets/dialog
import ../../src/demand { WaitingOrder }
import ../../src/orders
import ../../src/sheets { ShownOrder, ShownSheet }
import ../../src/steward
import ./frame { Field }

// An order can't be edited, so its id says all that the member saw of it.
pub view WithdrawButton(id: Str, label: Str, is_waiting: Bool = false) {
  <button
    class="ghost small"
    aria-label="Withdraw {label}"
    on.click={
      is_sure = await dialog.confirm(
        "Withdraw {label}?",
        detail: if is_waiting {
          "It loses its turn. If it has just been given a place, it comes off that sheet."
        } else {
          "Someone else may then take its place on the sheet."
        },
        accept: "Withdraw it",
        decline: "Keep it",
        is_destructive: true,
      )

      if is_sure { await Server.orders.withdraw(id) }
    }
  >
    "Withdraw"
  </button>
}

// A steward may remove just this order, or all of its owner's on the sheet.
pub view RemoveFromSheet(sheet: ShownSheet, order: ShownOrder, owner: Str, on.close) {
  var is_all = false
  live count = sheet.orders.count(other => other.owner_id == order.owner_id)

  <dialog.Dialog aria-label="Remove an order" on.close={on.close()}>
    // allow(unchecked-edit): The reason starts blank, and replaces nothing.
    <form
      on.submit={
        if @is_all {
          await Server.steward.remove_all_orders(sheet.id, order.owner_id, form)
        } else {
          await Server.steward.remove_order(sheet.id, order.id, form)
        }

        await on.close()
      }
    >
      <AskForReason owner={owner} label={order.label} is_all={@is_all} on.keep={on.close()}>
        // A ticked box stays in view, even if its owner withdraws the others meanwhile.
        if @count > 1 or @is_all {
          <label>
            <input type="checkbox" checked={edit @is_all} data-never-store=""/>
            "Remove all {@count} of their orders on this sheet"
          </label>
        }
        if @is_all {
          <p class="muted" role="status">
            "Any orders that they have waiting stay, and may take the room."
          </p>
        }
      </AskForReason>
    </form>
  </dialog.Dialog>
}

pub view RemoveFromList(order: WaitingOrder, owner: Str, on.close) {
  <dialog.Dialog aria-label="Remove a waiting order" on.close={on.close()}>
    // allow(unchecked-edit): The reason starts blank, and replaces nothing.
    <form
      on.submit={
        await Server.steward.remove_waiting(order.id, form)
        await on.close()
      }
    >
      <AskForReason owner={owner} label={order.label} is_all={false} on.keep={on.close()}/>
    </form>
  </dialog.Dialog>
}

// What's in both of those forms. `children` are any choice of what to remove.
view AskForReason(owner: Str, label: Str, is_all: Bool, children: view() = view() {}, on.keep) {
  (keep, remove) = if is_all { ("Keep them", "Remove them all") } else { ("Keep it", "Remove it") }

  <h2>"Remove {owner}'s {label}?"</h2>
  <Field label="Reason, which they'll see" name="reason" autocomplete="off" required autofocus/>
  children()
  <footer>
    <button type="button" on.click={on.keep()}>{keep}</button>
    <button class="danger">{remove}</button>
  </footer>
}
