// The stages that a sheet goes through.

pub type Stage = open | locked | cut | canceled

// A locked sheet can be reopened, since nothing has happened to the metal yet.
pub table Stage.may_become(self, next: Stage) -> Bool {
  :open   | :locked or :canceled       => true
  :locked | :open or :cut or :canceled => true
  _       | _                          => false
}

// Metal is never cut to a layout that could still change, and can't be put back together.
claim every stage: Stage { stage.may_become(:cut) == (stage is :locked) }

claim every next: Stage {
  not Stage.cut.may_become(next) and not Stage.canceled.may_become(next)
}

// This finishes the sentence "This sheet …".
pub table Stage.description(self) -> Str {
  :open     => "is open for orders"
  :locked   => "is locked for cutting"
  :cut      => "has been cut"
  :canceled => "has been canceled"
}

// Where one member's pieces are, once their sheet has been cut. `waiting` means "not ready yet",
// and has nothing to do with the waiting lists. It keeps that name since it's saved, and sent in
// calls.
pub type Pickup = waiting | ready | collected
