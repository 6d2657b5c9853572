// How one change may take a sheet from `before` to `after`. `State.rules` applies these to every
// change. A sheet is none before it's opened, and would be none after it was deleted.
import ./sheet { Piece, Sheet }

fn pieces_of(sheet: Sheet?) -> List<Piece> { sheet?.pieces else [] }

// Every piece is still just where it was.
pub fn keeps_pieces(before: Sheet?, after: Sheet?) -> Bool {
  now = pieces_of(after)
  pieces_of(before).all(piece => now.has(piece))
}

// A piece carries its permission to be turned, so this is what makes that the owner's own.
pub fn adds_only_for(user_id: Str, before: Sheet?, after: Sheet?) -> Bool {
  was = pieces_of(before)
  pieces_of(after).all(piece => piece.owner_id == user_id or was.has(piece))
}
