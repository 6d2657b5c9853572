// What a member calls their part, and why a steward removes an order. A form shows the message that
// follows each `where`.

pub type Label = Text
  where not it.is_blank() and it.char_count() <= 60, "Name the part, in up to 60 characters."

pub type Reason = Text
  where not it.is_blank() and it.char_count() <= 200, "Give a reason, in up to 200 characters."
