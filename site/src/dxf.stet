// A layout as a DXF file, which the software of a laser, plasma or waterjet cutter can open.
import ../../share/geometry { Plate, Rect }

// Each piece is a closed outline at its finished size, in millimeters from the sheet's bottom left
// corner. The cutter's software has to offset the cut to the outside.
pub fn outlines(plate: Plate, places: [Rect]) -> Text {
  var text = "0\nSECTION\n2\nHEADER\n9\n$INSUNITS\n70\n4\n0\nENDSEC\n0\nSECTION\n2\nENTITIES\n"
  for place in places { text.add(outline(plate, place)) }
  text + "0\nENDSEC\n0\nEOF\n"
}

// A DXF's y goes up, where a layout's goes down.
fn outline(plate: Plate, place: Rect) -> Text {
  (low, high) = (plate.height - place.bottom, plate.height - place.top)
  corners = [(place.left, low), (place.right, low), (place.right, high), (place.left, high)]
  vertices = corners.map(((x, y)) => "0\nVERTEX\n8\nPIECES\n10\n{x}\n20\n{y}\n").join("")
  "0\nPOLYLINE\n8\nPIECES\n66\n1\n70\n1\n{vertices}0\nSEQEND\n"
}
