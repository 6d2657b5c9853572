// One sheet: its drawing, the room that's left on it, and its orders.
import ../../share/measures { mm_text }
import ../../src/sheets { ShownSheet }
import ./claim_meter { ClaimMeter }
import ./layout { Shell }
import ./sheet_map { SheetMap, SpaceList }
import ./words { StageBadge, money, plate_size }

view SheetScreen(id: Text) at "/sheets/{id}" in Shell {
  live sheet = await Server.sheets.one(id)

  <title>{@sheet.terms.metal}</title>
  <header><SheetHeading sheet={@sheet}/></header>
  <div class="workbench">
    <div class="stack">
      <SheetMap sheet={@sheet}/>
      if @sheet.stage is :open { <SpaceList sheet={@sheet}/> }
    </div>
    <aside class="stack">
      <div class="card stack">
        <ClaimMeter sheet={@sheet}/>
        if not @sheet.terms.note.is_blank() { <p class="sheet-note">{@sheet.terms.note}</p> }
      </div>
    </aside>
  </div>
}

view SheetHeading(sheet: ShownSheet) {
  terms = sheet.terms

  <hgroup>
    <h1>{terms.metal} " " <StageBadge stage={sheet.stage}/></h1>
    <p>
      "{plate_size(terms.plate)} · {mm_text(terms.plate.gap)} mm cutting gap · "
      "{money(terms.price)} for the whole sheet"
    </p>
  </hgroup>
}
