// The parts of a sheet's drawing, which is to scale. One unit of its SVG is a millimeter.
import ../../share/geometry { Plate, Rect }
import ../../share/measures { mm_text }
import ../../share/rows { rows_of }
import ./captions

// The metal, with its width and height marked along the edges. `children` are drawn on it.
pub view Drawing(plate: Plate, children: view(), ...svg) {
  (width, height) = (F64(plate.width), F64(plate.height))
  letter = captions.letter_size(plate)
  (margin, line) = (letter * 2.4, letter * -0.7)

  <svg
    class="drawing"
    viewBox="{-margin} {-margin} {width + margin * 1.2} {height + margin * 1.2}"
    font-size="{letter}"
    ...
  >
    <g class="dimension">
      <line x1="0" x2="{width}" y1="{line}" y2="{line}"/>
      <text x="{width / 2.0}" y="{line * 2.0}">"{mm_text(plate.width)} mm"</text>
      <line y1="0" y2="{height}" x1="{line}" x2="{line}"/>
      <text transform="translate({line * 2.0} {height / 2.0}) rotate(-90)">
        "{mm_text(plate.height)} mm"
      </text>
    </g>
    <rect class="metal" width="{width}" height="{height}"/>
    children()
  </svg>
}

// The straight cuts that part one row from the next.
pub view RowLines(plate: Plate, places: [Rect]) {
  for row in rows_of(places, plate.gap) if row.bottom + plate.gap < plate.height key row.top {
    y = F64(row.bottom) + F64(plate.gap) / 2.0
    <line class="row-line" x1="0" x2="{plate.width}" y1="{y}" y2="{y}"/>
  }
}

// A piece or a space, with as much of its name and size as fits in it.
pub view Shape(plate: Plate, place: Rect, name: Str, ...g) {
  size = "{mm_text(place.width())} × {mm_text(place.height())}"

  <g ...>
    <Box plate={plate} place={place}/>
    if captions.fit(plate, place, name, size) is some(caption) {
      x = F64(place.left) + F64(place.width()) / 2.0
      y = F64(place.top) + F64(place.height()) / 2.0
      <g
        transform="translate({x} {y}) rotate({if caption.is_upright { 0 } else { -90 }})"
        font-size="{caption.letter_size}"
      >
        has_size = caption.lines.size > 1
        <text class="name" y={if has_size { "-0.6em" } else { "0" }}>
          {caption.lines[0]}
        </text>
        if has_size { <text class="size" y="0.75em">{size}</text> }
      </g>
    }
  </g>
}

// Whether it would be no more than a few pixels across. Draw those last, so that their neighbors
// don't cover the outline that makes them visible.
pub fn is_tiny(plate: Plate, place: Rect) -> Bool {
  F64(min(place.width(), place.height())) < captions.letter_size(plate) / 2.0
}

pub view Box(plate: Plate, place: Rect) {
  <rect
    class.tiny={is_tiny(plate, place)}
    x="{place.left}"
    y="{place.top}"
    width="{place.width()}"
    height="{place.height()}"
  />
}
