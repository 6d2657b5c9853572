// Lengths and money, which are exact, and how they're written.

pub const currency = "USD"

pub type Mm = Decimal(1)
pub type Money = Decimal(2)

// A form shows the message that follows each `where`.
pub type Length = Mm where 1 <= it <= 10_000, "Enter a length from 1 to 10,000 mm."
pub type Gap = Mm where 0 <= it <= 50, "Enter a gap from 0 to 50 mm."
pub type Price = Money where 0 <= it <= 100_000, "Enter a price from 0 to 100,000."
pub type Fee = Money where 0 <= it <= 100, "Enter a fee from 0 to 100, in whole cents."
pub type Percent = Int where 1 <= it <= 100, "Enter a whole number from 1 to 100."

// Leaves the decimal off a whole number, as a drawing would.
pub fn mm_text(length: Mm) -> Text {
  if length.units % 10 == 0 { "{length.units / 10}" } else { "{length}" }
}

pub fn size_text(width: Mm, height: Mm) -> Text { "{mm_text(width)} × {mm_text(height)} mm" }

expect size_text(300, 42.5) == "300 × 42.5 mm"
