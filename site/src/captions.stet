// Fits a name and a size inside a shape of the drawing. Sizes here are in millimeters.
import ../../share/geometry { Plate, Rect }

pub data Caption { lines: List<Text>, letter_size: F64, is_upright: Bool }

// This comes out about the same on the screen, whatever the sheet's size and shape.
pub fn letter_size(plate: Plate) -> F64 { max(F64(plate.width), F64(plate.height) * 1.4) / 58.0 }

// Returns the fullest caption that's large enough to read, or none if no caption is.
pub fn fit(plate: Plate, place: Rect, name: Str, size: Str) -> Caption? {
  first_word = name.trim().cut(' ').0
  choices: List<List<Text>> = [[name, size], [first_word, size], [name], [first_word]]
  (usual, width, height) = (letter_size(plate), F64(place.width()), F64(place.height()))
  for lines in choices {
    for is_upright in [true, false] {
      room = if is_upright { largest(lines, width, height) } else { largest(lines, height, width) }
      if room >= usual * 0.66 {
        return Caption { lines, letter_size: min(room, usual), is_upright }
      }
    }
  }

  none
}

// The largest letters in which the lines fit. A letter is a little over half as wide as it's high.
fn largest(lines: [Text], along: F64, across: F64) -> F64 {
  letters = lines.map(line => line.char_count()).max() else 0
  min(along / (F64(letters) * 0.58 + 0.8), across / (F64(lines.size) * 1.7 - 0.5))
}
