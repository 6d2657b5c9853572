// Whether the order form orders, waits or asks which. It must never do the one that its member
// didn't mean, so that depends on what they've been offered, as well as on the sheet as it is.
//
//   From                When                                           To
//   ordering            the part has no room, and no space is chosen   no_room
//   no_room             its member makes it fit                        ordering
//   no_room             the sheet gets room for it                     choosing
//   no_room, choosing   a space is chosen, until they press Anywhere   ordering
//   any of those        the sheet is locked, cut or canceled           closed
//   closed              its member presses "Wait for room"             waiting
//   waiting             the sheet is reopened under a part             choosing
//   closed, waiting     it's reopened, and no part was waiting         ordering or no_room
//
// A form that has been sent starts over.

pub type Mode =
  | ordering              // The form has only "Place order".
  | no_room               // That's disabled, and the list is offered.
  | choosing(news: Text)  // It has both buttons, and Enter presses neither.
  | closed                // There's no form, but only a "Wait for room" button.
  | waiting               // The form offers only the list.

pub fn Mode.offers_list(self) -> Bool { self is :no_room | :choosing(_) | :waiting }

// The sheet and the form as they are now. `is_refused` is what the preview says of the part.
pub data Situation {
  is_open: Bool,
  revision: Int,
  has_asked_to_wait: Bool,
  is_refused: Bool,
  has_chosen_space: Bool,
  has_typed_limit: Bool,
  is_blank: Bool,
}

// The sheet as it was when the part in the form was offered the list.
pub data Offered { revision: Int, was_open: Bool }

pub fn Situation.mode(self, offered: Offered?) -> Mode {
  if not @is_open {
    return if @has_asked_to_wait { :waiting } else { :closed }
  }

  if @has_chosen_space { return :ordering }
  match offered {
    some(then) if not then.was_open =>
      :choosing("This sheet has changed, and is open for orders again.")
    _ if @is_refused => :no_room
    some(then) if then.revision != @revision =>
      :choosing("This sheet has changed since your part had no room.")
    // Back and a reload keep a limit, but not the offer.
    none if @has_typed_limit =>
      :choosing("This sheet or your part has changed since you set a limit.")
    else => :ordering
  }
}

// Whether there's a part in the form that the list is the only way on for.
pub fn Situation.can_only_wait(self) -> Bool {
  if @is_open {
    @is_refused and not @has_chosen_space
  } else {
    @has_asked_to_wait and not @is_blank
  }
}

// Returns what stands of an offer once `can_only_wait` has changed. No change to the sheet takes
// one away.
pub fn Situation.renew(self, offered: Offered?) -> Offered? {
  if @can_only_wait() and (offered is none or not @is_open) {
    return Offered { revision: @revision, was_open: @is_open }
  }

  // If the sheet is the same, it's the member who has changed the part.
  has_moved_on = not @can_only_wait() and offered?.revision == @revision and not @has_typed_limit
  if has_moved_on { none } else { offered }
}
