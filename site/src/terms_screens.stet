// Where a steward opens a sheet, or edits one.
import calls { Edit }
import editing { Draft }
import form_state
import router
import widgets/dialog
import ../../share/measures { currency }
import ../../share/terms { Terms }
import ../../src/account
import ../../src/sheets
import ../../src/steward
import ./frame { Field, Shell }
import ./words { money }

view NewSheetScreen() at "/new-sheet" in Shell {
  live is_steward = await Server.account.is_steward()

  <NewSheetForm is_steward={@is_steward} like={none}/>
}

view AnotherSheetScreen(id: Text) at "/sheets/{id}/another" in Shell {
  live is_steward = await Server.account.is_steward()
  live sheet = await Server.sheets.one(id)

  <NewSheetForm key={id} is_steward={@is_steward} like={@sheet.terms}/>
}

view NewSheetForm(is_steward: Bool, like: Terms?) {
  var draft = Draft<Terms>.blank().preset((edit new) => if like is some(terms) { new.set(terms) })

  <title>"Open a sheet"</title>
  if not is_steward {
    <h1>"Only a steward can open a sheet."</h1>
    return
  }
  <h1>"Open a sheet"</h1>
  <form
    class="card form-card"
    edits={edit @draft}
    key={1}
    on.submit={
      id = await Server.steward.open_sheet(form)
      form.reset()
      router.push("/sheets/{id}")
    }
  >
    <TermsFields terms={edit @draft} has_orders={false}/>
    <footer>
      <button type="button" on.click={router.push("/")}>"Cancel"</button>
      <button class="primary">"Open for orders"</button>
    </footer>
  </form>
}

view EditSheetScreen(id: Text) at "/sheets/{id}/edit" in Shell {
  live is_steward = await Server.account.is_steward()
  live sheet = await Server.sheets.one(id)
  live has_orders = not @sheet.orders.is_empty()
  var draft = Draft.of(@sheet.terms)

  // The first order makes some fields read-only, so what was typed in them has to go. The price
  // and the fee go too, since they may have been meant for another sheet, and couldn't be put back.
  task take_back_what_is_fixed {
    run while @has_orders

    saved = @sheet.terms
    if @draft.metal.value() == saved.metal and @draft.plate.value() == saved.plate { return }
    @draft.metal.set(saved.metal)
    @draft.plate.set(saved.plate)
    @draft.price.set(saved.price)
    @draft.fee.set(saved.fee)
  }

  fn save(change: Edit<Terms>) {
    if @has_orders and not await agrees_to_lower(@sheet.terms, form_state.typed(change)) { return }
    _ = await Server.steward.set_terms(id, change, not @has_orders)
    router.push("/sheets/{id}")
  }

  <title>"Edit a sheet"</title>
  if not @is_steward {
    <h1>"Only a steward can edit a sheet."</h1>
    return
  }
  <h1>"Edit this sheet"</h1>
  <form class="card form-card" edits={edit @draft} key={id} on.submit={await save(form)}>
    <TermsFields terms={edit @draft} has_orders={@has_orders}/>
    <footer>
      <button type="button" on.click={router.push("/sheets/{id}")}>"Cancel"</button>
      <button class="primary">"Save"</button>
    </footer>
  </form>
}

// Asks once if the price or the fee would go down, and otherwise returns true.
fn agrees_to_lower(was: Terms, now: Terms) -> Bool {
  price = "the price from {money(was.price)} to {money(now.price)}"
  fee = "the cutting fee from {money(was.fee)} to {money(now.fee)}"
  (question, warning, accept) = match (now.price < was.price, now.fee < was.fee) {
    (false, false) => return true
    (true, false) => ("Lower {price}?", "It can't be raised again", "Lower it")
    (false, true) => ("Lower {fee}?", "It can't simply be put back", "Lower it")
    (true, true) => (
      "Lower {price}, and {fee}?",
      "The price can't be raised again, and the fee can't simply be put back,",
      "Lower both",
    )
  }

  await dialog.confirm(
    question,
    detail: "{warning} while this sheet has orders.",
    accept: accept,
    decline: "Go back",
  )
}

view TermsFields(edit terms: Draft<Terms>, has_orders: Bool) {
  // This is the key of the price's and the fee's fields. After Back or a reload, what was typed in
  // them then comes back only if the metal, size and gap do, which a first order prevents.
  live priced_sheet = (@terms.metal.value(), @terms.plate.value())

  if has_orders {
    <p class="alert">
      "Members have ordered from this sheet, so its metal, size and gap are fixed, and its price can only go down. "
      "Their orders follow the cutting fee, which can't go up if any would then cost more."
    </p>
  }
  <Field
    label="Metal and thickness"
    placeholder="Mild steel, 2 mm"
    value={edit @terms.metal}
    readonly={has_orders}
    required
  />
  if @terms.metal.value() is some(metal) { <WaitingCount metal={metal}/> }
  <div class="fields">
    <Field
      label="Width (mm)"
      inputmode="decimal"
      value={edit @terms.plate.width}
      readonly={has_orders}
      required
    />
    <Field
      label="Height (mm)"
      inputmode="decimal"
      value={edit @terms.plate.height}
      readonly={has_orders}
      required
    />
    <Field
      label="Cutting gap (mm)"
      inputmode="decimal"
      value={edit @terms.plate.gap}
      readonly={has_orders}
      required
    />
  </div>
  <small class="muted">
    "Rows run along the width. Pieces may touch the edge, so leave any clamping margin out of the size."
  </small>
  <div class="fields">
    <Field
      key={@priced_sheet}
      label="Price ({currency})"
      inputmode="decimal"
      value={edit @terms.price}
      required
    />
    <Field label="Share needed (%)" inputmode="numeric" value={edit @terms.target} required/>
  </div>
  <small class="muted">
    "Each order costs its share of the area. You can lock the sheet once the share needed is claimed."
  </small>
  <Field
    key={@priced_sheet}
    label="Cutting fee for each piece ({currency})"
    inputmode="decimal"
    value={edit @terms.fee}
    required
  />
  <small class="muted">
    "This is added to each order's cost, and doesn't count toward the share needed."
  </small>
  <label>"Note to members (optional)" <textarea value={edit @terms.note}></textarea></label>
}

view WaitingCount(metal: Text) {
  live count = Server.steward.count_waiting(metal)

  <p class="waiting-count" role="status">
    match @count {
      none => {}
      some(0) => "No orders are waiting for this metal."
      some(number) => {
        <strong>"{number.with_noun("order is", "orders are")} waiting for this metal."</strong>
        " Any that fit within their limits are placed at once, and placing one fixes this sheet's "
        "metal, size and gap."
      }
    }
  </p>
}
