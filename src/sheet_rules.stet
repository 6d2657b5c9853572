// How one change may take a sheet from `before` to `after`. `State.rules` applies these to every
// change. A sheet is none before it's opened, and would be none after it was deleted.
import ./sheet { Piece, Sheet }

fn pieces_of(sheet: Sheet?) -> List<Piece> { sheet?.pieces else [] }

// Every piece is still just where it was.
pub fn keeps_pieces(before: Sheet?, after: Sheet?) -> Bool {
  now = pieces_of(after)
  pieces_of(before).all(piece => now.has(piece))
}

// A piece carries its permission to be turned, so this is what makes that the owner's own.
pub fn adds_only_for(user_id: Str, before: Sheet?, after: Sheet?) -> Bool {
  was = pieces_of(before)
  pieces_of(after).all(piece => piece.owner_id == user_id or was.has(piece))
}

// A sheet starts out open, goes only where Stage.may_become allows, and is never deleted.
pub fn follows_stages(before: Sheet?, after: Sheet?) -> Bool {
  now = after else return false
  was = before else return now.stage is :open
  now.stage == was.stage or was.stage.may_become(now.stage)
}

pub fn is_locked_in_time(before: Sheet?, after: Sheet?) -> Bool {
  now = after else return true
  now.stage is not :locked or before?.stage == :locked or now.is_worth_buying()
}

// The change that locks or reopens a sheet can't slip in another either.
pub fn changes_only_while_open(before: Sheet?, after: Sheet?) -> Bool {
  (some(was), some(now)) = (before, after) else return true
  (was.stage is :open and now.stage is :open)
    or (now.pieces == was.pieces and now.terms == was.terms)
}
