// What several screens work out from a sheet as the server shows it.
import ../../share/geometry { Rect }
import ../../src/sheets { ShownOrder, ShownSheet }

pub fn places_on(sheet: ShownSheet) -> List<Rect> { sheet.orders.flat_map(order => order.places) }

// Whether the order's piece at `place` lies on its side, which a square never does.
pub fn is_turned(order: ShownOrder, place: Rect) -> Bool { place.width() != order.blank.width }

pub fn how_many_collected(sheet: ShownSheet) -> Text {
  collected = sheet.bundles.count(bundle => bundle.pickup is :collected)
  "{collected} of {sheet.bundles.size.with_noun("member", "members")} collected"
}
