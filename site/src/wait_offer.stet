// The parts of the order form that offer the waiting list.
import form_state
import ../../share/measures { currency, mm_text }
import ../../share/refusals
import ../../src/waiting { Placed }
import ./frame { Field }
import ./sketch { Quote }
import ./words { money, plate_size }

// The limit follows the cost until the member types in it. The form holds what they typed, since
// this view comes and goes.
pub view WaitOffer(metal: Str, quote: Quote, edit typed_limit: Text?) {
  <div class="wait-offer">
    if quote is :too_large {
      <p class="muted">{refusals.too_large_to_wait}</p>
    } else {
      <p>
        "It can wait for room on any open sheet of {metal}. When its turn comes it's ordered for "
        "you, and you're mailed. Until then it's free, and only you and the stewards see it."
      </p>
      <Field
        label="The most you'll pay in all ({currency})"
        name="request.join"
        inputmode="decimal"
        value={@typed_limit else if quote is :costs(cost) { "{cost}" } else { "" }}
        on.input={@typed_limit = value}
        autocomplete="off"
        aria-required="true"
      />
      <button class="primary" name="request" value="join">"Join the waiting list"</button>
    }
  </div>
}

// After Back or a reload, Stet puts text back only in a field that's drawn and begins as it did
// before, which the limit's often doesn't. So a copy goes in this one, which always does. It's tied
// to a var of the form's, so that a lock doesn't have the limit quoted twice as lost text.
pub view KeptLimit(form_id: Str, edit typed_limit: Text?, edit limit_copy: Text) {
  task copy_limit {
    restart on @typed_limit

    @limit_copy = ""  // Only a change counts as typing, and this field may be new.
    text = @typed_limit else return
    await form_state.enter(form_id, "kept_limit", text)
  }

  <input
    name="kept_limit"
    aria-label="Your limit"
    hidden
    value={edit @limit_copy}
    on.input={@typed_limit = value}
  />
}

// For an order that an open sheet had room for as it joined.
pub view PlacedAtOnce(label: Str, placed: Placed) {
  first = placed.places[0]

  <div class="alert success placed" role="status" tabindex="-1" autofocus>
    <p>
      "{label} didn't have to wait. It's on a {plate_size(placed.plate)} sheet of {placed.metal}, "
      "starting {mm_text(first.left)} mm from the left and {mm_text(first.top)} mm from the top, "
      "for {money(placed.cost)}. "
      <a href="/sheets/{placed.sheet_id}">"See that sheet"</a>
    </p>
  </div>
}
