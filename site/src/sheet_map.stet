// The large drawing on a sheet's screen, and the list of spaces that goes with it.
import extra/zoomable { Zoomable }
import ../../share/geometry { Rect }
import ../../src/sheets { ShownOrder, ShownSheet }
import ./drawing { Drawing, RowLines, Shape }
import ./words { rect_size, space_letter }

pub fn places_on(sheet: ShownSheet) -> List<Rect> { sheet.orders.flat_map(order => order.places) }

pub view SheetMap(sheet: ShownSheet) {
  live plate = sheet.terms.plate

  <figure class="sheet-map">
    <Zoomable label="The sheet's layout">
      <Drawing
        plate={@plate}
        role="img"
        aria-label="The sheet, to scale. The lists below describe it."
      >
        <RowLines plate={@plate} places={places_on(sheet)}/>
        for i, space in sheet.spaces key i {
          <Shape class="space" plate={@plate} place={space} name={space_letter(i)}/>
        }
        for order in sheet.orders {
          for i, place in order.places key i {
            <Shape
              class="piece"
              class.mine={order.is_mine}
              data-tip={describe(order, place)}
              plate={@plate}
              place={place}
              name={if order.is_mine { order.label } else { order.owner }}
            />
          }
        }
      </Drawing>
    </Zoomable>
    <figcaption class="legend">
      <span class="mine">"Yours"</span>
      <span class="others">"Other members'"</span>
      if not sheet.spaces.is_empty() { <span class="free">"Room left"</span> }
    </figcaption>
  </figure>
}

fn describe(order: ShownOrder, place: Rect) -> Text {
  label = if order.label.is_empty() { "" } else { "{order.label}, " }
  turned = if place.width() == order.blank.width { "" } else { ", turned" }
  "{order.owner}: {label}{rect_size(place)}{turned}"
}

pub view SpaceList(sheet: ShownSheet) {
  <section>
    <hgroup>
      <h2>"Largest spaces left"</h2>
      <p>"These already allow for the cutting gap, so a piece of just that size fits."</p>
    </hgroup>
    if sheet.spaces.is_empty() { <p class="empty">"Only slivers are left on this sheet."</p> }
    <ol class="spaces">
      for i, space in sheet.spaces key i {
        <li>
          <b class="letter">{space_letter(i)}</b>
          <span class="size">{rect_size(space)}</span>
        </li>
      }
    </ol>
  </section>
}
