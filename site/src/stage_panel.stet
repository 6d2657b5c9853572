// Says where a sheet has got to, and gives a steward the buttons that move it on.
import calls
import icons { Icon }
import widgets/dialog
import ../../share/shares { area_of, share_of }
import ../../share/stages { Stage }
import ../../src/owners { Owner }
import ../../src/sheets { ShownSheet }
import ../../src/steward
import ./owner_names { is_disabled, with_email }
import ./words { percent }

pub view StagePanel(sheet: ShownSheet, owners: [Owner], is_steward: Bool) {
  match sheet.stage {
    :open => {}
    :locked => <p>"The layout is locked, and the sheet is waiting to be cut."</p>
    :cut => <p>"This sheet has been cut."</p>
    :canceled => <p>"This sheet was canceled. Nothing will be cut, and nothing is owed."</p>
  }
  if not sheet.terms.note.is_blank() { <p class="sheet-note">{sheet.terms.note}</p> }
  if is_steward and sheet.stage is :open | :locked { <StageButtons sheet={sheet} owners={owners}/> }
}

view StageButtons(sheet: ShownSheet, owners: [Owner]) {
  live decision = calls.deciding_on(sheet.revision)
  live disabled = owners.filter(owner => owner.is_disabled)

  fn move_to(stage: Stage) {
    // This is read before the question, since a yes doesn't cover anyone who is disabled later.
    told_of = @disabled.map(owner => copy owner.id)
    if await is_sure(sheet, @disabled, stage) {
      await Server.steward.set_stage(sheet.id, @decision.seen, stage, told_of)
    }
  }

  if sheet.stage is :locked and not @disabled.is_empty() {
    <p class="alert warning">{warning_about(sheet, @disabled)}</p>
  }
  <div class="row">
    if sheet.stage is :open {
      <button disabled={not sheet.is_worth_buying} on.click={await move_to(:locked)}>
        <Icon name={icons.lock}/>
        "Lock the layout"
      </button>
    } else {
      <button class="primary" on.click={await move_to(:cut)}>
        <Icon name={icons.scissors}/>
        "Mark as cut"
      </button>
      <button on.click={await move_to(:open)}>"Reopen"</button>
    }
    <button class="link end" on.click={await move_to(:canceled)}>"Cancel sheet"</button>
  </div>
}

// Asks before a step that can't be undone, or that may buy metal for someone who has left.
fn is_sure(sheet: ShownSheet, disabled: [Owner], stage: Stage) -> Bool {
  match stage {
    :open => true
    :locked => disabled.is_empty() or await locks_anyway(sheet, disabled)
    :cut => await was_cut(sheet.layout else panic("only a locked sheet is offered this"))
    :canceled => await dialog.confirm(
      "Cancel this sheet?",
      detail: "None of its orders will be cut. This can't be undone.",
      accept: "Yes, cancel it",
      decline: "Keep it",
      is_destructive: true,
    )
  }
}

fn warning_about(sheet: ShownSheet, disabled: [Owner]) -> Text {
  names = disabled.map(owner => with_email(owner.name, owner.email)).join(", ")
  others = sheet.orders.filter(order => not is_disabled(disabled, order.owner_id))
  share = share_of(sheet.terms, area_of(others.flat_map(order => order.places)))
  "Disabled: {names}. Without their pieces, {percent(share)} of this sheet is claimed. "
    + "It needs {sheet.terms.target}% to be worth buying."
}

fn locks_anyway(sheet: ShownSheet, disabled: [Owner]) -> Bool {
  await dialog.confirm(
    "Lock it with pieces for {disabled.size.with_noun("disabled member", "disabled members")}?",
    detail: warning_about(sheet, disabled),
    accept: "Lock it anyway",
    decline: "Leave it open",
  )
}

fn was_cut(layout: Int) -> Bool {
  warning = if layout > 1 { " Any with a lower number is out of date." } else { "" }
  await dialog.confirm(
    "Did you cut layout {layout}?",
    detail: "Compare that number with the one on your printout, or in your file's name.{warning} "
      + "The sheet can't be reopened afterward.",
    accept: "Yes, it's cut",
    decline: "Not yet",
  )
}
