// The form in which a member orders pieces, and is told as they type whether there's room.
import calls
import icons { Icon }
import widgets/toasts
import ../../share/geometry { Blank, Rect }
import ../../share/measures { Length, Mm, mm_text }
import ../../share/placing { Quantity, Wanted }
import ../../share/terms { Note }
import ../../src/orders { Label }
import ../../src/sheets { ShownSheet }
import ./layout { Field }
import ./sketch { Preview, Sketch }
import ./words { money, rect_size }

pub view OrderForm(sheet: ShownSheet, edit sketch: Sketch, preview: Preview) {
  live decision = calls.deciding_on(sheet.terms.offer())

  fn send(width: Length, height: Length, quantity: Quantity, label: Label, note: Note) {
    blank = Blank { width, height, may_turn: @sketch.may_turn }
    wanted = Wanted { blank, quantity, within: @sketch.within }
    await Server.orders.place(sheet.id, @decision.seen, wanted, label, note)
    toasts.show("{label} is on the sheet.", kind: :success)
  }

  // allow(unchecked-edit): The fields are tied to the preview, and replace nothing that's saved.
  <form
    class="card order-form"
    aria-label="Order a piece"
    on.submit={
      await send(form)
      form.reset()
      @sketch = Sketch {}
    }
  >
    <h2>"Order a piece"</h2>
    if @sketch.within is some(space) {
      <ChosenSpace space={space} on.clear={@sketch.within = none}/>
    }
    <div class="fields">
      <Field
        label="Width (mm)"
        id="order-width"
        name="width"
        inputmode="decimal"
        placeholder={up_to(@sketch.within?.width())}
        value={edit @sketch.width}
        required
      />
      <Field
        label="Height (mm)"
        name="height"
        inputmode="decimal"
        placeholder={up_to(@sketch.within?.height())}
        value={edit @sketch.height}
        required
      />
      <Field label="How many" name="quantity" type="number" value={edit @sketch.quantity} required/>
    </div>
    <label><input type="checkbox" checked={edit @sketch.may_turn}/>"It may be turned to fit"</label>
    <Verdict preview={preview}/>
    <Field label="What it's for" name="label" autocomplete="off" required/>
    <Field label="Note to the steward (optional)" name="note" autocomplete="off"/>
    <small class="muted">"Other members see only your name and the size."</small>
    <button class="primary" disabled={preview is :refused(_)}>"Place order"</button>
  </form>
}

fn up_to(limit: Mm?) -> Text? { limit.map(length => "≤ {mm_text(length)}") }

view ChosenSpace(space: Rect, on.clear) {
  <p class="chosen-space">
    <span>"In the {rect_size(space)} space"</span>
    <button type="button" class="link" on.click={on.clear()}>"Anywhere"</button>
  </p>
}

view Verdict(preview: Preview) {
  <div class="verdict" role="status">
    match preview {
      :unfinished => <p class="muted">"Enter a size to see its place and cost."</p>
      :fits(_, cost) => <p class="success">
        <Icon name={icons.check}/>"There's room. It costs {money(cost)}."
      </p>
      :refused(reason) => <p class="danger"><Icon name={icons.ban}/>{reason}</p>
    }
  </div>
}
