// Says where a sheet has got to, and gives a steward the buttons that move it on.
import calls
import icons { Icon }
import widgets/dialog
import ../../share/stages { Stage }
import ../../src/sheets { ShownSheet }
import ../../src/steward

pub view StagePanel(sheet: ShownSheet, is_steward: Bool) {
  match sheet.stage {
    :open => {}
    :locked => <p>"The layout is locked, and the sheet is waiting to be cut."</p>
    :cut => <p>"This sheet has been cut."</p>
    :canceled => <p>"This sheet was canceled. Nothing will be cut, and nothing is owed."</p>
  }
  if not sheet.terms.note.is_blank() { <p class="sheet-note">{sheet.terms.note}</p> }
  if is_steward and sheet.stage is :open | :locked { <StageButtons sheet={sheet}/> }
}

view StageButtons(sheet: ShownSheet) {
  live decision = calls.deciding_on(sheet.revision)

  fn move_to(stage: Stage) {
    if await is_sure(sheet, stage) {
      await Server.steward.set_stage(sheet.id, @decision.seen, stage)
    }
  }

  <div class="row">
    if sheet.stage is :open {
      <button disabled={not sheet.is_worth_buying} on.click={await move_to(:locked)}>
        <Icon name={icons.lock}/>
        "Lock the layout"
      </button>
    } else {
      <button class="primary" on.click={await move_to(:cut)}>
        <Icon name={icons.scissors}/>
        "Mark as cut"
      </button>
      <button on.click={await move_to(:open)}>"Reopen"</button>
    }
    <button class="link end" on.click={await move_to(:canceled)}>"Cancel sheet"</button>
  </div>
}

// Asks before a step that can't be undone.
fn is_sure(sheet: ShownSheet, stage: Stage) -> Bool {
  match stage {
    :open | :locked => true
    :cut => await was_cut(sheet.layout else panic("only a locked sheet is offered this"))
    :canceled => await dialog.confirm(
      "Cancel this sheet?",
      detail: "None of its orders will be cut. This can't be undone.",
      accept: "Yes, cancel it",
      decline: "Keep it",
      is_destructive: true,
    )
  }
}

fn was_cut(layout: Int) -> Bool {
  warning = if layout > 1 { " Any with a lower number is out of date." } else { "" }
  await dialog.confirm(
    "Did you cut layout {layout}?",
    detail: "Compare that number with the one on your printout, or in your file's name.{warning} "
      + "The sheet can't be reopened afterward.",
    accept: "Yes, it's cut",
    decline: "Not yet",
  )
}
