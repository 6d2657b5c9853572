// The order form through generated histories, in which a member types while the sheet changes.
import random
import test_tabs { BrowserTab, css }
import server/scenarios { TestClient, wait }
import ../share/measures { Mm, Money }
import ../share/placing { blanks }
import ./fixtures {
  Seed, change_terms, move, newest_order, order, plain_steel, sam_and_sheet, terms_of,
}
import ./main { play }
import ./my_pieces
import ./orders
import ./page_fixtures { fill_in, join_button, limit_field }
import ./people { invited }
import ./sheets

with scenarios, test_tabs

// Sam's first order lets the sheet be locked, and a second one leaves only a strip of 90 mm.
data Scene { sam: TestClient, id: Text, bo: TestClient, tab: BrowserTab }

type Change = lock_or_reopen | fill_or_free | lower_price

fn Scene.new() -> Scene {
  ((sam, id), (bo, _)) = (sam_and_sheet(plain_steel()), invited("Bo"))
  order(sam, id, blanks(1, 1000, 100))
  order(sam, id, blanks(1, 1000, 300))
  Scene { tab: bo.open_tab("/sheets/{id}"), sam, id, bo }
}

fn Scene.change(self, change: Change) {
  sheet = @sam.send(Server.sheets.one(@id))
  match change {
    _ if sheet.stage is :locked => move(@sam, @id, [:open])
    :lock_or_reopen => move(@sam, @id, [:locked])
    :fill_or_free if sheet.orders.size == 1 => order(@sam, @id, blanks(1, 1000, 300))
    :fill_or_free => @sam.send(Server.orders.withdraw(newest_order(@sam, @id)))
    :lower_price => change_terms(@sam, @id, price: sheet.terms.price - 1)
  }
}

// Returns whether that changed the field.
fn Scene.type_if_shown(self, label: Str, text: Str) -> Bool {
  is_change = @tab.is_visible(label) and @tab.value(label) != text
  if is_change {
    @tab.click(label)  // If a lock took the last field away, the page drops keys until a click.
    @tab.type(label, text)
  }

  is_change
}

// Withdraws Bo's one order, and returns its limit if it was waiting.
fn Scene.take_back(self) -> Money? {
  [own] = @bo.send(Server.my_pieces.list()) else panic("he has one")
  if own.progress is :locked { move(@sam, @id, [:open]) }
  @bo.send(Server.orders.withdraw(own.id))
  own.limit
}

// The cost of what's in the form, worked out by hand, or "" if that's unfinished.
fn Scene.cost_text(self) -> Text {
  sizes = ["Width (mm)", "Height (mm)"].filter_map(label => Mm.read(@tab.value(label)))
  [width, height] = sizes else return ""
  price = terms_of(@sam, @id).price
  "{Money.units(price.units * width.units * height.units / 50_000_000)}"
}

fn Scene.ask_to_wait_if_offered(self) {
  if @tab.count(css("button", text: "Wait for room")) == 1 { @tab.click("Wait for room") }
}

// The first press is stopped if the price has changed.
fn Scene.send_with(self, button: Str) {
  for _ in 0..2 {
    if @bo.send(Server.my_pieces.list()).is_empty() { @tab.click(button) }
    wait(1s)
  }
}

test "a limit is what was last typed for this order, and otherwise its cost" (seed: Seed) {
  set_time_limit(2m)
  play(() => {
    scene = Scene()
    var draw = random.new(seed), typed: Text? = none
    for _ in 0..80 {
      pick = draw.below(5)
      match draw.below(10) {
        0 | 1 => _ = scene.type_if_shown("Width (mm)", ["300", "310", "300", "1100", ""][pick])
        2 | 3 => _ = scene.type_if_shown("Height (mm)", ["200", "50", "450", "210", ""][pick])
        4 | 5 => {
          text = ["10", "0", "", "9.5", "ten"][pick]
          if scene.type_if_shown(limit_field, text) { typed = text }
        }
        6 | 7 => scene.change(Change.all[pick % 3])
        8 => scene.ask_to_wait_if_offered()
        else => if scene.tab.is_visible(join_button) and scene.cost_text() != "" {
          scene.tab.type("What it's for", "Bracket")
          scene.tab.type(limit_field, "1.50")
          scene.send_with(join_button)
          expect scene.take_back() == 1.5
          typed = none
        }
      }

      wait(3s)
      if scene.tab.is_visible(limit_field) {
        expect scene.tab.value(limit_field) == (typed else scene.cost_text())
      }
    }
  })
}

type Sent = nothing | order | request_to_wait

// What Bo's form has sent, which he then takes back.
fn Scene.sent(self) -> Sent {
  if @bo.send(Server.my_pieces.list()).is_empty() { return :nothing }
  was_placed_at_once = @tab.count(css(".placed")) == 1
  if @take_back() is none and not was_placed_at_once { :order } else { :request_to_wait }
}

test "whatever the sheet does, Enter sends what its member was offered, or nothing" (seed: Seed) {
  set_time_limit(2m)
  play(() => {
    (scene, delays) = (Scene(), [0s, 200ms, 3s])
    tab = scene.tab
    var draw = random.new(seed)
    for _ in 0..10 {
      for _ in 0..draw.below(4) {
        scene.change(Change.all[draw.below(2)])
        wait(3s)
        if draw.below(2) == 0 { scene.ask_to_wait_if_offered() }
        if draw.below(4) == 0 and tab.count(css(".spaces button")) > 0 {
          tab.click(css(".spaces li:first-child button"))
        }
      }

      wait(3s)
      scene.ask_to_wait_if_offered()
      height = ["200", "200", "50"][draw.below(3)]
      fill_in(tab, "300", height)
      if draw.below(2) == 0 { _ = scene.type_if_shown(limit_field, "1") }
      tab.type("What it's for", "Rail")
      (may_wait, may_order) = (tab.is_visible(join_button), tab.is_visible("Place order"))

      // From here on Bo doesn't look at the screen, though he may correct a size.
      changes = draw.below(4)
      for _ in 0..changes {
        scene.change(Change.all[draw.below(3)])
        wait(delays[draw.below(3)])
        if draw.below(3) == 0 and scene.type_if_shown("Height (mm)", "2") {
          _ = scene.type_if_shown("Height (mm)", height)
        }
      }

      tab.press("enter")
      wait(3s)

      // Where the form has both buttons, even if one is disabled, Enter mustn't choose.
      offered: Sent = if may_wait == may_order {
        :nothing
      } else if may_wait {
        :request_to_wait
      } else {
        :order
      }

      sent = scene.sent()
      expect [offered, :nothing].has(sent)

      // With no change, only an earlier fall in price or a chosen space that's too small can stop
      // it.
      if changes == 0 and sent != offered and tab.count(css(".verdict .danger")) == 0 {
        tab.press("enter")
        wait(3s)
        expect scene.sent() == offered
      }
    }
  })
}
