// A steward leaves a sheet's form half edited, and comes back to it.
import test_tabs
import server/scenarios { wait }
import ../share/placing { blanks }
import ../share/terms { Terms }
import ./fees { costs_for }
import ./fixtures { order, plain_steel }
import ./main { play }
import ./people { invited }
import ./steward

with scenarios, test_tabs

const metal = "Metal and thickness"
const price = "Price (USD)"
const fee = "Cutting fee for each piece (USD)"

fn thick_steel() -> Terms { Terms { ..plain_steel(), metal: "Steel, 6 mm", fee: 2 } }

test "the owner's case 7: Back doesn't keep a price and a fee that were meant for another metal" {
  play(() => {
    ((sam, _), (ann, _)) = (invited("sam", :steward), invited("Ann"))
    id = sam.send(Server.steward.open_sheet(thick_steel()))
    tab = sam.open_tab("/sheets/{id}")
    tab.click("Edit")
    for (label, text) in [(metal, "Steel, 1 mm"), (price, "100"), (fee, "0.25")] {
      tab.type(label, text)
    }

    tab.click("Waiting")
    order(ann, id, blanks(4, 100, 100))
    tab.back()
    wait(3s)
    expect [metal, price, fee].map(label => tab.value(label)) == ["Steel, 6 mm", "200.00", "2.00"]
    tab.click("Save")
    expect tab.address() == "/sheets/{id}" and costs_for(ann) == [24]
  })
}
