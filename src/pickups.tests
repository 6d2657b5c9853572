// Marking pieces ready, and collected.
import calls { Seen }
import test_tabs { css }
import server/scenarios { becomes_true }
import ../share/placing { blanks }
import ./account { joined }
import ./fixtures { hand_over, move, ordering, sam_and_sheet }
import ./main { play }
import ./sheets
import ./steward

with scenarios

test "only a steward marks pieces ready, after the cut, for a member who has some" {
  play(() => {
    ((sam, id), ann) = (sam_and_sheet(), joined("ann"))
    ann.send(ordering(id, blanks(1, 600, 500)))
    move(sam, id, [:locked])
    expect hand_over(sam, id, "ann", :ready) fails e
      and e.message == "Pieces can't be ready until their sheet is cut."

    move(sam, id, [:cut])
    expect hand_over(ann, id, "ann", :ready) fails e and e.kind is :forbidden
    expect sam.send(Server.steward.set_pickup(id, "nobody", Seen.of(:waiting), :ready)) fails e
      and e.message == "They have no pieces on this sheet."
  })
}

test "a steward who is behind can't mark collected pieces as ready again" {
  play(() => {
    (sam, id) = sam_and_sheet()
    joined("ann").send(ordering(id, blanks(1, 600, 500)))
    move(sam, id, [:locked, :cut])
    ann_id = copy sam.send(Server.sheets.one(id)).bundles[0].member_id
    hand_over(sam, id, "ann", :collected)
    expect sam.send(Server.steward.set_pickup(id, ann_id, Seen.of(:waiting), :ready)) fails e
      and e.code == "changed_elsewhere"
  })
}

test "a steward hands out each member's pieces, and each sees where theirs are" with test_tabs {
  play(() => {
    ((sam, id), ann, bo) = (sam_and_sheet(), joined("ann"), joined("bo"))
    ann.send(ordering(id, blanks(1, 600, 500)))
    bo.send(ordering(id, blanks(1, 100, 100)))
    ann.send(ordering(id, blanks(2, 50, 100)))
    move(sam, id, [:locked, :cut])
    address = "/sheets/{id}"
    (desk, anns) = (sam.open_tab(address), ann.open_tab(address))
    expect desk.texts(css(".pickups li small")) == ["3 pieces · $124.00", "1 piece · $4.00"]
    expect anns.is_visible("Your pieces aren't ready yet.") and anns.count(css(".pickups")) == 0

    desk.click("Mark ready for ann")
    expect becomes_true(15s, () => anns.is_visible("Your pieces are ready to collect."))
    expect anns.has_text(css(".own-pickup"), "3 pieces · $124.00")
    expect bo.open_tab(address).is_visible("Your pieces aren't ready yet.")

    desk.click("Mark collected by ann")
    expect desk.is_visible("1 of 2 members collected")
    desk.click("Undo for ann")
    expect desk.is_visible("0 of 2 members collected") and desk.is_enabled("Mark collected by ann")
    desk.click("Undo for ann")
    expect desk.is_enabled("Mark ready for ann")
  })
}
