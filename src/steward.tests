// A steward's calls, as anyone could send them to the server.
import tasks
import server/scenarios
import ../share/placing { blanks }
import ../share/stages { Pickup }
import ./account { joined }
import ./fixtures {
  change_terms, hand_over, places_on, move, newest_order, ordering, sam_and_sheet, steel,
}
import ./main { play }
import ./orders
import ./sheets

with scenarios

test "a sheet is locked once enough is claimed, and then takes no orders until it's reopened" {
  play(() => {
    ((sam, id), ann) = (sam_and_sheet(), joined("ann"))
    ann.send(ordering(id, blanks(1, 599.9, 500)))
    expect move(sam, id, [:locked]) fails e
      and e.message == "This sheet can't be locked until 60% of it is claimed."

    ann.send(ordering(id, blanks(1, 10, 5)))
    move(sam, id, [:locked])
    expect ann.send(ordering(id, blanks(1, 10, 5))) fails e
      and e.message == "This sheet is locked for cutting, so it can't be changed."

    move(sam, id, [:open])
    ann.send(ordering(id, blanks(1, 10, 5)))
  })
}

test "a sheet is cut only after it's locked, and then stays cut" {
  play(() => {
    (sam, id) = sam_and_sheet()
    sam.send(ordering(id, blanks(1, 600, 500)))
    expect move(sam, id, [:cut]) fails e
      and e.message == "That can't be done to a sheet that is open for orders."
    move(sam, id, [:locked, :cut])
    for stage in Stage.all {
      expect move(sam, id, [stage]) fails e and e.message.contains("has been cut")
    }
  })
}

// The access test never gets a sheet as far as being locked, so this tries each stage by hand.
test "a member can't open a sheet, or change its stage from any other" {
  play(() => {
    ((sam, id), ann) = (sam_and_sheet(), joined("ann"))
    ann.send(ordering(id, blanks(1, 600, 500)))
    move(sam, id, [Stage.locked, :cut][..each(0..=2)])
    expect ann.send(Server.steward.open_sheet(steel())) fails e and e.kind is :forbidden
    for stage in Stage.all {
      expect move(ann, id, [stage]) fails e and e.kind is :forbidden
    }

    for pickup in Pickup.all {
      expect hand_over(ann, id, "ann", pickup) fails e and e.kind is :forbidden
    }
  })
}

test "if an order races the lock, just one of them goes through" {
  play(() => {
    ((sam, id), ann) = (sam_and_sheet(), joined("ann"))
    ann.send(ordering(id, blanks(1, 600, 500)))
    locking =
      Server.steward.set_stage(id, Seen.of(sam.send(Server.sheets.one(id)).revision), :locked)
    replies = simulate(only: [], () => tasks.map_index(2, i => {
      if i == 0 { sam.post_call(locking) } else { ann.post_call(ordering(id, blanks(1, 9, 9))) }
    }))

    expect replies.count(reply => reply.status() == 200) == 1
    is_locked = sam.send(Server.sheets.one(id)).stage is :locked
    expect places_on(sam, id).size == if is_locked { 1 } else { 2 }
  })
}

test "only a steward removes another's order, and only from an open sheet" {
  play(() => {
    ((sam, id), ann, bo) = (sam_and_sheet(), joined("ann"), joined("bo"))
    ann.send(ordering(id, blanks(1, 600, 500)))
    order_id = newest_order(ann, id)
    removing = Server.steward.remove_order(id, order_id, "Too big for the brake")
    expect bo.send(removing) fails e and e.kind is :forbidden
    move(sam, id, [:locked])
    expect sam.send(removing) fails e and e.message.contains("is locked for cutting")

    move(sam, id, [:open])
    sam.send(removing)
    expect places_on(ann, id).is_empty()
    expect sam.send(removing) fails e and e.message == "That order is no longer on this sheet."
    expect ann.send(Server.orders.withdraw(order_id)) fails e
      and e.message == "A steward has already removed that order."
  })
}

test "once a sheet has an order, a steward can lower its price, but not change what's on offer" {
  play(() => {
    ((sam, id), ann) = (sam_and_sheet(), joined("ann"))
    ann.send(ordering(id, blanks(1, 100, 100)))
    expect change_terms(sam, id, price: 200.01) fails e and e.message.contains("can only go down")
    expect change_terms(sam, id, metal: "Tin") fails e
      and e.message.contains("its metal, size and gap can't be changed")
    expect change_terms(ann, id, price: 1) fails e and e.kind is :forbidden

    change_terms(sam, id, price: 150)
    expect ann.send(Server.sheets.one(id)).orders[0].cost == 3
  })
}

test "a sheet isn't locked if an order was withdrawn, or its terms changed, since it was seen" {
  play(() => {
    ((sam, id), ann) = (sam_and_sheet(), joined("ann"))
    ann.send(ordering(id, blanks(1, 600, 500)))
    ann.send(ordering(id, blanks(1, 50, 50)))
    seen = Seen.of(sam.send(Server.sheets.one(id)).revision)
    if each(true, false) {
      ann.send(Server.orders.withdraw(newest_order(ann, id)))
    } else {
      change_terms(sam, id, price: 150)
    }

    expect sam.send(Server.steward.set_stage(id, seen, :locked)) fails e
      and e.code == "changed_elsewhere"
  })
}
