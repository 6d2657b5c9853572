// The shapes that a layout is made of.
import ./measures { Gap, Length }

// The metal itself, and how far apart the cutter needs its pieces. Rows run along the width.
pub data Plate { width: Length, height: Length, gap: Gap }
