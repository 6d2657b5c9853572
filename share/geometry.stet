// The shapes that a layout is made of, and what makes one safe to cut.
import ./measures { Gap, Length, Mm }

// The metal itself, and how far apart the cutter needs its pieces. Rows run along the width.
pub data Plate { width: Length, height: Length, gap: Gap }

// A distance from the sheet's left or top edge.
pub type Offset = Mm where 0 <= it <= 10_000

pub data Rect { left: Offset, top: Offset, right: Offset, bottom: Offset }
  where left < right and top < bottom

// The rectangle that a member asks for.
pub data Blank { width: Length, height: Length, may_turn: Bool }

// Returns none if there's nothing between those edges, or they couldn't be on any sheet.
pub fn rect_between(left: Mm, top: Mm, right: Mm, bottom: Mm) -> Rect? {
  if not (0 <= left < right <= 10_000 and 0 <= top < bottom <= 10_000) { return none }
  Rect { left, top, right, bottom }
}

pub fn Rect.width(self) -> Mm { @right - @left }
pub fn Rect.height(self) -> Mm { @bottom - @top }

// Areas are in hundredths of a square millimeter, which makes them whole numbers.
pub fn Rect.area(self) -> Int { @width().units * @height().units }
pub fn Plate.area(self) -> Int { @width.units * @height.units }
pub fn Blank.area(self) -> Int { @width.units * @height.units }

pub fn Rect.contains(self, inner: Rect) -> Bool {
  @left <= inner.left and @top <= inner.top and inner.right <= @right and inner.bottom <= @bottom
}

// Whether a straight cut as wide as the gap could pass between the two.
pub fn are_apart(a: Rect, b: Rect, gap: Gap) -> Bool {
  a.right + gap <= b.left
    or b.right + gap <= a.left
    or a.bottom + gap <= b.top
    or b.bottom + gap <= a.top
}

// The rules and the code both rest on are_apart, so this says what it has to mean: any point of one
// rectangle is at least the gap from any point of the other, and no point is inside both.
pub proof fn apart_means_no_point_is_close(a: Rect, b: Rect, gap: Gap, p: (Mm, Mm), q: (Mm, Mm)) {
  require are_apart(a, b, gap)
  require a.left <= p.0 <= a.right and a.top <= p.1 <= a.bottom
  require b.left <= q.0 <= b.right and b.top <= q.1 <= b.bottom
  claim p.0 - q.0 >= gap or q.0 - p.0 >= gap or p.1 - q.1 >= gap or q.1 - p.1 >= gap
  claim if a.left < p.0 < a.right and a.top < p.1 < a.bottom { p != q }
}

pub fn Plate.outline(self) -> Rect { Rect { left: 0, top: 0, right: @width, bottom: @height } }

// An Offset can't be negative, so only two edges could be crossed.
pub fn Plate.holds(self, place: Rect) -> Bool { place.right <= @width and place.bottom <= @height }

// Whether a piece could go at `place`, beside those that are `taken`.
pub fn Plate.is_free(self, taken: [Rect], place: Rect) -> Bool {
  @holds(place) and taken.all(other => are_apart(place, other, @gap))
}

// Whether cutting out `place` gives this blank, lying a way that its owner allows.
pub fn Blank.is_cut_by(self, place: Rect) -> Bool {
  (place.width() == @width and place.height() == @height)
    or (@may_turn and place.width() == @height and place.height() == @width)
}
