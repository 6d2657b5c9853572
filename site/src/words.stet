// How amounts, parts and stages are written on every screen.
import locale
import ../../share/geometry { Blank, Plate, Rect }
import ../../share/measures { Money, currency, size_text }
import ../../share/shares { Share }
import ../../share/stages { Stage }
import ../../share/terms { Terms }

pub fn money(amount: Money) -> Text { locale.money(amount, currency) }

// This goes after the sheet's price.
pub fn fee_if_any(terms: Terms) -> Text {
  if terms.fee == 0 { "" } else { ", plus {money(terms.fee)} a piece for cutting" }
}

pub fn percent(share: Share) -> Text {
  if share.units % 10 == 0 { "{share.units / 10}%" } else { "{share}%" }
}

pub fn plate_size(plate: Plate) -> Text { size_text(plate.width, plate.height) }
pub fn blank_size(blank: Blank) -> Text { size_text(blank.width, blank.height) }
pub fn rect_size(rect: Rect) -> Text { size_text(rect.width(), rect.height()) }

// The largest space is A.
pub fn space_letter(index: Int) -> Text { "{Char(u8(65 + index))}" }

// For a table's cell.
pub view PartName(label: Str, note: Str) {
  {label}
  if not note.is_blank() { <small class="aside">{note}</small> }
}

pub view StageBadge(stage: Stage) {
  match stage {
    :open => <span class="badge success">"Open"</span>
    :locked => <span class="badge warning">"Locked"</span>
    :cut => <span class="badge hue-1">"Cut"</span>
    :canceled => <span class="badge">"Canceled"</span>
  }
}
