// Why an order can't be taken. The page says this as a member types, and the server if they send it
// anyway, or someone else gets there first.
import ./placing { Wanted }

// Placing a piece looks at all the others, so this keeps one sheet from slowing the server.
const most_pieces = 500

// The claims write the 500 out for themselves, so that a slip here can't change them too.
pub fn would_be_too_many(on_sheet: Int, ordered: Int) -> Bool { on_sheet + ordered > most_pieces }

pub const too_many_pieces = "A sheet holds up to {most_pieces} pieces, and this would be more."

pub const too_large_to_wait = "That wouldn't fit this sheet even when empty, so it can't wait."

// `fitting` is how many of the pieces there was room for.
pub fn no_room(wanted: Wanted, fitting: Int) -> Text {
  place = if wanted.within is none { "on this sheet" } else { "in that space" }
  if fitting == 0 { return "There's no room for that size {place}." }
  "There's room for only {fitting} of those {wanted.quantity} {place}."
}
