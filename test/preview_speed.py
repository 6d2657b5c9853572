#!/usr/bin/env python3
# Times the preview of the largest orders in Chromium, on sheets that have 450 pieces, and checks that
# it says what the built server then does. The page can't be used until a preview is done.
from helpers.crowded_sheets import all_different, place, refusal, sheet_with, two_diagonals
from helpers.page import show, signed_in_tab
from helpers.server import call, pieces, serving

# The width goes in last, so that there's just one search.
TYPE_ORDER = """async (width, height, quantity, mayTurn) => {
  const form = document.querySelector(".order-form");
  const drawn = () => new Promise(done => requestAnimationFrame(() => setTimeout(done)));
  const type = (name, text) => {
    form.elements[name].value = text;
    form.elements[name].dispatchEvent(new Event("input", { bubbles: true }));
    return drawn();
  };

  await type("width", "");
  await type("height", height);
  await type("quantity", quantity);
  const turning = form.querySelector("[type=checkbox]");
  if (turning.checked != mayTurn) turning.click();
  await drawn();

  const began = performance.now();
  await type("width", width);
  const seconds = (performance.now() - began) / 1000;
  const ghosts = [...document.querySelectorAll(".ghost-piece rect")];
  const edges = box => ["x", "y", "width", "height"].map(name => Number(box.getAttribute(name)));
  return [seconds, form.querySelector(".verdict").textContent, ghosts.map(edges)];
}"""

TYPE_NAME = """async () => {
  const field = document.querySelector(".order-form").elements.label;
  const began = performance.now();
  field.value += "a";
  field.dispatchEvent(new Event("input", { bubbles: true }));
  await new Promise(done => requestAnimationFrame(() => setTimeout(done)));
  return (performance.now() - began) / 1000;
}"""


def time_previews(tab, name, orders, limit):
    sheet_id = sheet_with(orders)
    show(tab, f"/sheets/{sheet_id}", ".order-form")
    times = []

    # Without permission to turn, the page searches again for its hint.
    for may_turn in [True, False]:
        seconds, verdict, _ = tab.run(TYPE_ORDER, 400, 460, 50, may_turn)
        times.append(seconds)
        assert verdict.startswith("There's room for only"), verdict
        assert refusal(sheet_id, pieces(400, 460, 50, may_turn)).startswith(verdict), verdict

    # A name doesn't change the preview, so typing one mustn't search again.
    naming = min(tab.run(TYPE_NAME) for _ in range(3))
    assert naming < 0.5, f"a letter of the part's name took {naming:.2f} s"

    seconds, _, previewed = tab.run(TYPE_ORDER, 31, 47, 50, True)
    times.append(seconds)
    place(sheet_id, pieces(31, 47, 50, may_turn=True))
    saved = call("sheets/one", id=sheet_id)["orders"][-1]["places"]
    assert previewed == [[it["left"], it["top"], it["right"] - it["left"], it["bottom"] - it["top"]] for it in saved]

    print(f"{name}: {times[0]:.2f} s to refuse, {times[1]:.2f} s with the hint, {times[2]:.2f} s to accept, {naming:.2f} s for a letter")
    assert max(times) < limit, f"a preview took over {limit} s"


with serving(), signed_in_tab() as tab:
    # These took 0.05 s and 2.5 s when they were written. The limits allow for a slow, busy machine.
    time_previews(tab, "packed", all_different(), limit=2)
    time_previews(tab, "scattered", two_diagonals(step=6, apart=1350), limit=15)
