// What a steward says about a sheet when they open it.
import ./geometry { Plate }
import ./measures { Fee, Percent, Price }

pub type Metal = Text
  where not it.is_blank() and it.char_count() <= 60, "Name the metal, in up to 60 characters."

pub type Note = Text where it.char_count() <= 500, "Keep the note to 500 characters."

// `target` is the share that has to be claimed before the sheet is worth buying. `fee` is for
// cutting each piece, on top of its share of the price.
pub data Terms {
  metal: Metal,
  plate: Plate,
  price: Price,
  fee: Fee = 0,
  target: Percent,
  note: Note = "",
}

// The part of the terms that a member agrees to by ordering.
pub data Offer { metal: Metal, plate: Plate, price: Price, fee: Fee = 0 }

pub fn Terms.offer(self) -> Offer {
  Offer { metal: @metal, plate: @plate, price: @price, fee: @fee }
}
