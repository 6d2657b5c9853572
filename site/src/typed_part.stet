// The part that's in the order form, and what that's filled in with at first.
import ../../share/geometry { Blank }
import ../../share/placing { Quantity }
import ../../src/sheets { ShownOrder }
import ./sketch { Sketch }

// The sketch has all that the preview depends on, and no more, since a preview can be slow.
pub data TypedPart { sketch: Sketch = Sketch {}, label: Text = "", note: Text = "" }

// What a sheet's address puts in the form, which may be nothing.
pub data Prefill { part: TypedPart, is_whole_order: Bool, wants_to_wait: Bool }

pub fn Prefill.of_search(sketch: Sketch, wants_to_wait: Bool) -> Prefill {
  Prefill { part: TypedPart { sketch }, is_whole_order: false, wants_to_wait }
}

// For a canceled order that its owner would like to wait with.
pub fn Prefill.of_order(order: ShownOrder) -> Prefill {
  Blank { width, height, may_turn } = order.blank
  sketch = Sketch { width, height, may_turn, quantity: Quantity.of(order.places.size) }
  part = TypedPart { sketch, label: order.label, note: order.note }
  Prefill { part, is_whole_order: true, wants_to_wait: true }
}

// Whether the fields that this filled in are unchanged. A search gives only a size and a tick.
pub fn Prefill.is_still_in(self, part: TypedPart) -> Bool {
  (was, now) = (@part.sketch, part.sketch)
  has_same_blank = (was.width, was.height, was.may_turn) == (now.width, now.height, now.may_turn)
  has_same_rest = (was.quantity, @part.label, @part.note) == (now.quantity, part.label, part.note)
  has_same_blank and (has_same_rest or not @is_whole_order)
}
