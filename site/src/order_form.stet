// The form in which a member orders pieces, and is told as they type whether there's room. If
// there isn't, or the sheet isn't open, it offers the waiting list. order_mode.stet decides which.
import calls
import icons { Icon }
import widgets/toasts
import ../../share/geometry { Blank, Rect }
import ../../share/labels { Label }
import ../../share/measures { Length, Mm, Price, mm_text }
import ../../share/placing { Quantity, Wanted }
import ../../share/shares { cutting_cost }
import ../../share/terms { Note, Terms }
import ../../src/orders
import ../../src/sheets { ShownSheet }
import ../../src/waiting { Placed }
import ./frame { Field }
import ./order_mode { Offered, Situation }
import ./sketch { Preview }
import ./typed_part { Prefill, TypedPart }
import ./wait_offer { KeptLimit, PlacedAtOnce, WaitOffer }
import ./words { money, rect_size }

// The button that's pressed says which, so that it doesn't depend on what else is in the form.
type Request = order | join(limit: Price)

// `on.move_on` is called once anything that `prefill` gave has been changed or sent.
pub view OrderForm(
  sheet: ShownSheet,
  edit part: TypedPart,
  preview: Preview,
  prefill: Prefill,
  on.move_on,
) {
  // These four can't share a record. Back and a reload don't put typing back if a field's handler
  // has changed a record, or if a var that a click changed isn't as it began.
  var typed_limit: Text? = none  // none while it follows the cost
  var limit_copy = ""            // for KeptLimit
  var has_asked_to_wait = prefill.wants_to_wait
  var offered: Offered? = none

  var placed: (Text, Placed)? = none

  live decision = calls.deciding_on(sheet.terms.offer())
  live is_open = sheet.stage is :open
  live situation = Situation {
    is_open: @is_open,
    revision: sheet.revision,
    has_asked_to_wait: @has_asked_to_wait,
    is_refused: preview is :refused(_),
    has_chosen_space: @part.sketch.within is not none,
    has_typed_limit: @typed_limit is not none,
    is_blank: @part == TypedPart {} and @typed_limit is none,
  }

  live mode = @situation.mode(@offered)

  task follow_sheet_and_part {
    restart on @is_open, @situation.can_only_wait()

    // If the sheet is locked again as a member presses Place order, that mustn't join the list.
    if @is_open { @has_asked_to_wait = false }
    @offered = @situation.renew(@offered)
  }

  task notice_other_part {
    run while not prefill.is_still_in(@part)
    restart on prefill

    on.move_on()
  }

  fn ask_to_wait() {
    @has_asked_to_wait = true
    @part.sketch.within = none
  }

  fn start_over() {
    @part = TypedPart {}
    @typed_limit = none
    @has_asked_to_wait = false
    @offered = none
  }

  fn send(
    request: Request,
    width: Length,
    height: Length,
    quantity: Quantity,
    label: Label,
    note: Note,
  ) {
    blank = Blank { width, height, may_turn: @part.sketch.may_turn }
    @placed = none
    on.move_on()  // The member may have left by the time that the answer comes.
    if request is :join(limit) {
      found =
        await Server.waiting.join(sheet.id, @decision.seen, blank, quantity, limit, label, note)
      @placed = found.map(it => (Text(label), copy it))
      if found is none {
        toasts.show("{label} is on the waiting list.", kind: :success)
      }
    } else {
      wanted = Wanted { blank, quantity, within: @part.sketch.within }
      await Server.orders.place(sheet.id, @decision.seen, wanted, label, note)
      toasts.show("{label} is on the sheet.", kind: :success)
    }
  }

  if @placed is some((label, found)) { <PlacedAtOnce label={label} placed={found}/> }
  if @mode is :closed {
    <div class="card stack">
      <p>"This sheet takes no more orders, but yours can wait for the next."</p>
      <button on.click={ask_to_wait()}>"Wait for room"</button>
    </div>
    return
  }

  title = if @is_open { "Order a piece" } else { "Wait for room" }

  // allow(unchecked-edit): The fields are tied to the preview, and replace nothing that's saved.
  <form
    id="order-form"
    class="card order-form"
    aria-label={title}
    on.submit={
      await send(form)
      form.reset()
      start_over()
    }
  >
    <h2>{title}</h2>
    if @is_open and @part.sketch.within is some(space) {
      <ChosenSpace space={space} on.clear={@part.sketch.within = none}/>
    }
    // The fields stay in this view. In one that a lock takes away, they'd be quoted as lost.
    <div class="fields">
      <Field
        label="Width (mm)"
        id="order-width"
        name="width"
        inputmode="decimal"
        placeholder={up_to(@part.sketch.within?.width())}
        value={edit @part.sketch.width}
        autofocus={@has_asked_to_wait}
        required
      />
      <Field
        label="Height (mm)"
        name="height"
        inputmode="decimal"
        placeholder={up_to(@part.sketch.within?.height())}
        value={edit @part.sketch.height}
        required
      />
      <Field
        label="How many"
        name="quantity"
        type="number"
        value={edit @part.sketch.quantity}
        required
      />
    </div>
    <label>
      <input type="checkbox" checked={edit @part.sketch.may_turn}/>"It may be turned to fit"
    </label>
    if @is_open { <Verdict preview={preview} terms={sheet.terms}/> }
    <Field label="What it's for" name="label" value={edit @part.label} autocomplete="off" required/>
    <Field
      label="Note to the steward (optional)"
      name="note"
      value={edit @part.note}
      autocomplete="off"
    />
    match @mode {
      :ordering => <small class="muted">"Other members see only your name and the size."</small>
      :choosing(news) => <AskWhich news={news}/>
      else => {}
    }
    if @is_open {
      <button class="primary" name="request" value="order" disabled={preview is :refused(_)}>
        "Place order"
      </button>
    }
    if @mode.offers_list() {
      <WaitOffer
        metal={sheet.terms.metal}
        quote={@part.sketch.quote(sheet.terms)}
        typed_limit={edit @typed_limit}
      />
    }
    <KeptLimit form_id="order-form" limit_copy={edit @limit_copy} typed_limit={edit @typed_limit}/>
  </form>
}

// Enter presses a form's first button. So with both on offer it meets this one, or a disabled one.
view AskWhich(news: Str) {
  <p id="order-news" class="alert warning" role="alert" tabindex="-1">
    "{news} Choose whether to order or to wait."
  </p>
  <button hidden on.click.prevent={Window.focus("order-news")}>"Choose"</button>
}

fn up_to(limit: Mm?) -> Text? { limit.map(length => "≤ {mm_text(length)}") }

view ChosenSpace(space: Rect, on.clear) {
  <p class="chosen-space">
    <span>"In the {rect_size(space)} space"</span>
    <button type="button" class="link" on.click={on.clear()}>"Anywhere"</button>
  </p>
}

view Verdict(preview: Preview, terms: Terms) {
  <div class="verdict" role="status">
    match preview {
      :unfinished => <p class="muted">"Enter a size to see its place and cost."</p>
      :fits(places, cost) => {
        cutting = cutting_cost(terms, places.size)
        of_which = if cutting == 0 { "" } else { ", of which {money(cutting)} is for cutting" }
        <p class="success">
          <Icon name={icons.check}/>"There's room. It costs {money(cost)}{of_which}."
        </p>
      }
      :refused(reason) => <p class="danger"><Icon name={icons.ban}/>{reason}</p>
    }
  </div>
}
