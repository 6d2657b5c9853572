// A steward leaves a sheet's form half edited, and comes back to it.
import random
import test_tabs
import server/scenarios { wait }
import ../share/placing { blanks }
import ../share/terms { Terms }
import ./fixtures { Seed, costs_for, order, plain_steel, sam_and_sheet }
import ./main { play }
import ./page_fixtures { fee_field, metal_field, price_field }
import ./people { invited }
import ./steward

with scenarios, test_tabs

fn thick_steel() -> Terms { Terms { ..plain_steel(), metal: "Steel, 6 mm", fee: 2 } }

test "Back doesn't keep a price and a fee that were meant for another metal" {
  play(() => {
    ((sam, id), (ann, _)) = (sam_and_sheet(thick_steel()), invited("Ann"))
    tab = sam.open_tab("/sheets/{id}")
    tab.click("Edit")
    for (label, text) in [(metal_field, "Steel, 1 mm"), (price_field, "100"), (fee_field, "0.25")] {
      tab.type(label, text)
    }

    tab.click("Waiting")
    order(ann, id, blanks(4, 100, 100))
    tab.back()
    wait(3s)
    expect [metal_field, price_field, fee_field].map(label => tab.value(label))
      == ["Steel, 6 mm", "200.00", "2.00"]
    tab.click("Save")
    expect tab.address() == "/sheets/{id}" and costs_for(ann) == [24]
  })
}

// Each field, with something new to type in it. The first four are fixed by an order.
const edits = [
  (metal_field, "Steel, 1 mm"),
  ("Width (mm)", "800"),
  ("Height (mm)", "400"),
  ("Cutting gap (mm)", "3"),
  (price_field, "100"),
  (fee_field, "0.25"),
  ("Share needed (%)", "70"),
  ("Note to members (optional)", "Cutting on Friday"),
]

type Absence = stays | comes_back | reloads

test "a form keeps all that a first order hasn't made out of date, wherever its steward was" (
  seed: Seed,
) {
  set_time_limit(2m)
  play(() => {
    ((sam, _), (ann, _)) = (invited("sam", :steward), invited("Ann"))
    var draw = random.new(seed)
    for absence in Absence.all {
      id = sam.send(Server.steward.open_sheet(thick_steel()))
      tab = sam.open_tab("/sheets/{id}/edit")
      saved = edits.map(((label, _)) => tab.value(label))
      typed = List.filled_by(draw.below(6), _ => [draw.below(8), 4 + draw.below(2)][draw.below(2)])
      for i in typed { tab.type(edits[i].0, edits[i].1) }

      // A hidden tab doesn't hear of the order.
      if absence is :comes_back { tab.click("Waiting") } else if absence is :reloads { tab.hide() }
      has_order = draw.below(4) > 0
      if has_order { order(ann, id, blanks(4, 100, 100)) }
      if absence is :comes_back {
        tab.back()
      } else if absence is :reloads {
        tab.reload()
        tab.show()
      }

      wait(3s)

      was_for_another_sheet = has_order and typed.any(i => i < 4)
      for i, (label, text) in edits {
        is_kept = typed.has(i) and not (was_for_another_sheet and i < 6)
        expect tab.value(label) == if is_kept { text } else { saved[i][..] }
      }

      tab.close()
    }
  })
}
