// A sheet at a glance.
import ../../src/sheets { ShownSheet }
import ./claim_meter { ClaimMeter }
import ./drawing { Box, is_tiny }
import ./shown_sheet { how_many_collected }
import ./sketch { Preview, Sketch }
import ./words { StageBadge, fee_if_any, money, plate_size, rect_size }

// `sketch` is the part that the member is looking for room for. The link takes it along.
pub view SheetCard(sheet: ShownSheet, sketch: Sketch) {
  live preview = sketch.preview(sheet)

  <article class="card sheet-card">
    <Thumbnail sheet={sheet} preview={@preview}/>
    <div>
      <div class="row">
        <h3><a href={address_of(sheet, sketch)}>{sheet.terms.metal}</a></h3>
        if sheet.stage is not :open { <StageBadge stage={sheet.stage}/> }
      </div>
      <p class="muted">
        "{plate_size(sheet.terms.plate)} · {money(sheet.terms.price)}{fee_if_any(sheet.terms)}"
      </p>
    </div>
    <ClaimMeter sheet={sheet}/>
    <Outlook sheet={sheet} preview={@preview}/>
  </article>
}

fn address_of(sheet: ShownSheet, sketch: Sketch) -> Href {
  (some(width), some(height)) = (sketch.width, sketch.height) else return "/sheets/{sheet.id}"
  "/sheets/{sheet.id}?width={width}&height={height}&may_turn={sketch.may_turn}"
}

view Thumbnail(sheet: ShownSheet, preview: Preview) {
  plate = sheet.terms.plate

  <svg class="drawing" viewBox="0 0 {plate.width} {plate.height}" aria-hidden="true">
    <rect class="metal" width="{plate.width}" height="{plate.height}"/>
    for order in sheet.orders.sorted_by(it => is_tiny(plate, it.places[0])) {
      <g class="piece" class.mine={order.is_mine}>
        for i, place in order.places key i { <Box plate={plate} place={place}/> }
      </g>
    }
    if preview is :fits([place], _) {
      <g class="ghost-piece"><Box plate={plate} place={place}/></g>
    }
  </svg>
}

// The one thing that this member most wants to know about the sheet.
view Outlook(sheet: ShownSheet, preview: Preview) {
  mine = sheet.bundles.first_where(bundle => bundle.is_mine)

  <p class="outlook">
    if preview is :fits(_, cost) {
      <strong class="success">"Your part fits, for {money(cost)}"</strong>
    } else if preview is :refused(_) {
      <strong class="danger">"No room for your part"</strong>
    } else if mine?.pickup == :ready {
      <strong class="success">"Your pieces are ready to collect"</strong>
    } else if sheet.stage is :cut {
      {how_many_collected(sheet)}
    } else if sheet.stage is :locked {
      "Waiting to be cut"
    } else if sheet.spaces.first() is some(largest) {
      "Largest space: {rect_size(largest)}"
    } else {
      "Only slivers are left"
    }
  </p>
}
