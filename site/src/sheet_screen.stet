// One sheet: its drawing, the room that's left on it, and its orders.
import icons { Icon }
import router
import ../../share/geometry { Rect }
import ../../share/measures { Length, mm_text }
import ../../src/account
import ../../src/owners { Owner }
import ../../src/sheets { ShownSheet }
import ./claim_meter { ClaimMeter }
import ./frame { Shell }
import ./order_form { OrderForm }
import ./order_table { OrderTable }
import ./pickups { Pickups }
import ./sheet_map { SheetMap, SpaceList }
import ./sketch { Preview, Sketch }
import ./stage_panel { StagePanel }
import ./typed_part { Prefill }
import ./words { StageBadge, fee_if_any, money, plate_size }

// The query string has the part that the member was looking for room for, if any, or the id of
// a canceled order that they'd like to wait with `again`. With `wait`, they've asked to wait.
view SheetScreen(
  id: Text,
  width: Length? = none,
  height: Length? = none,
  may_turn: Bool = false,
  again: Text = "",
  wait: Bool = false,
) at "/sheets/{id}" in Shell {
  live sheet = await Server.sheets.one(id)
  live owners = await Server.owners.on_sheet(id)
  live is_steward = await Server.account.is_steward()
  live prefill = match @sheet.orders.first_where(order => order.id == again and order.is_mine) {
    some(order) => Prefill.of_order(order)
    none => Prefill.of_search(Sketch { width, height, may_turn }, wait)
  }

  // Back and a reload fill the form in from the address again, so that mustn't outlast its part.
  fn forget_part() {
    if again != "" {
      router.replace("/sheets/{id}?wait=true")
    } else if width is not none or height is not none or may_turn {
      router.replace("/sheets/{id}")
    }
  }

  <title>{@sheet.terms.metal}</title>
  <header>
    <SheetHeading sheet={@sheet}/>
    if @is_steward and @sheet.stage is :open {
      <a class="button" href="/sheets/{id}/edit"><Icon name={icons.pencil}/>"Edit"</a>
    } else if @sheet.stage is :locked | :cut {
      <a class="button" href="/sheets/{id}/cut-list"><Icon name={icons.list_ordered}/>"Cut list"</a>
    }
  </header>
  <Workbench
    key={id}
    sheet={@sheet}
    owners={@owners}
    is_steward={@is_steward}
    prefill={@prefill}
    on.move_on={forget_part()}
  />
  <OrderTable sheet={@sheet} owners={@owners} is_steward={@is_steward}/>
}

// The form and the drawing share the part, so that a piece appears on the sheet as it's typed.
view Workbench(sheet: ShownSheet, owners: [Owner], is_steward: Bool, prefill: Prefill, on.move_on) {
  var part = prefill.part
  live is_open = sheet.stage is :open

  // The preview reads this and not `part`, so that typing a name doesn't search the sheet again.
  live sketch = @part.sketch
  live preview: Preview = if @is_open { @sketch.preview(sheet) } else { :unfinished }

  fn choose(space: Rect) {
    @part.sketch.within = if @sketch.within == space { none } else { space }
    Window.focus("order-width")
  }

  <div class="workbench">
    <div class="stack">
      <SheetMap sheet={sheet} chosen={@sketch.within} preview={@preview} on.choose={choose(value)}/>
      if @is_open {
        <SpaceList sheet={sheet} chosen={@sketch.within} on.choose={choose(value)}/>
      }
    </div>
    <aside class="stack">
      <div class="card stack">
        <ClaimMeter sheet={sheet}/>
        <StagePanel sheet={sheet} owners={owners} is_steward={is_steward}/>
      </div>
      if sheet.stage is :cut {
        <Pickups sheet={sheet} owners={owners} is_steward={is_steward}/>
      }
      <OrderForm
        sheet={sheet}
        part={edit @part}
        preview={@preview}
        prefill={prefill}
        on.move_on={on.move_on()}
      />
    </aside>
  </div>
}

view SheetHeading(sheet: ShownSheet) {
  terms = sheet.terms

  <hgroup>
    <h1>
      {terms.metal} " " <StageBadge stage={sheet.stage}/>
      if sheet.layout is some(number) { " " <span class="badge">"Layout {number}"</span> }
    </h1>
    <p>
      "{plate_size(terms.plate)} · {mm_text(terms.plate.gap)} mm cutting gap · "
      "{money(terms.price)} for the whole sheet{fee_if_any(terms)}"
    </p>
  </hgroup>
}
