// The large drawing on a sheet's screen, and the list of spaces that goes with it.
import extra/zoomable { Zoomable }
import ../../share/geometry { Rect, are_apart }
import ../../src/sheets { ShownOrder, ShownSheet }
import ./drawing { Drawing, RowLines, Shape, is_tiny }
import ./shown_sheet { is_turned, places_on }
import ./sketch { Preview }
import ./words { rect_size, space_letter }

// `chosen` is the space that the member is going for, and `preview` has their order so far.
pub view SheetMap(sheet: ShownSheet, chosen: Rect?, preview: Preview, on.choose: Rect) {
  live plate = sheet.terms.plate

  <figure class="sheet-map">
    <Zoomable label="The sheet's layout">
      <Drawing
        plate={@plate}
        role="img"
        aria-label="The sheet, to scale. The lists below describe it."
      >
        <RowLines plate={@plate} places={places_on(sheet)}/>
        // The list of spaces has a button for each of these, for those who use a keyboard.
        for i, space in sheet.spaces key i {
          <Shape
            class="space"
            role="presentation"
            class.filling={is_filling(preview, space)}
            class.chosen={chosen == space}
            plate={@plate}
            place={space}
            name={space_letter(i)}
            on.click={on.choose(space)}
          />
        }
        for order in sheet.orders.sorted_by(it => is_tiny(@plate, it.places[0])) {
          for i, place in order.places key i {
            <Shape
              class="piece"
              class.mine={order.is_mine}
              data-tip={describe(order, place)}
              plate={@plate}
              place={place}
              name={if order.is_mine { order.label } else { order.owner }}
            />
          }
        }
        if preview is :fits(places, _) {
          for i, place in places key i {
            <Shape class="ghost-piece" plate={@plate} place={place} name="New"/>
          }
        }
      </Drawing>
    </Zoomable>
    <figcaption class="legend">
      <span class="mine">"Yours"</span>
      <span class="others">"Other members'"</span>
      if not sheet.spaces.is_empty() { <span class="free">"Room left"</span> }
    </figcaption>
  </figure>
}

// The new pieces would cover part of this space's caption.
fn is_filling(preview: Preview, space: Rect) -> Bool {
  preview is :fits(places, _) and places.any(place => not are_apart(place, space, 0))
}

fn describe(order: ShownOrder, place: Rect) -> Text {
  label = if order.label.is_empty() { "" } else { "{order.label}, " }
  turned = if is_turned(order, place) { ", turned" } else { "" }
  "{order.owner}: {label}{rect_size(place)}{turned}"
}

pub view SpaceList(sheet: ShownSheet, chosen: Rect?, on.choose: Rect) {
  <section>
    <hgroup>
      <h2>"Largest spaces left"</h2>
      <p>
        "Each allows for the cutting gap. Choose one, or just enter a size and we'll find it a place."
      </p>
    </hgroup>
    if sheet.spaces.is_empty() { <p class="empty">"Only slivers are left on this sheet."</p> }
    <ol class="spaces">
      for i, space in sheet.spaces key i {
        <li>
          <button
            aria-label="Space {space_letter(i)}, {rect_size(space)}"
            aria-pressed={chosen == space}
            on.click={on.choose(space)}
          >
            <b class="letter">{space_letter(i)}</b>
            <span class="size">{rect_size(space)}</span>
          </button>
        </li>
      }
    </ol>
  </section>
}
