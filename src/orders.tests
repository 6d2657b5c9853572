// Orders, as anyone could send them to the server.
import tasks
import server/scenarios { anonymous, kill, start }
import ../share/geometry { rect }
import ../share/placing { blanks }
import ./account { joined }
import ./fixtures { change_terms, places_on, move, newest_order, ordering, sam_and_sheet, steel }
import ./main { play }
import ./sheets

with scenarios

test "a later order goes round an earlier one, though it could have used the room better" {
  play(() => {
    ((_, id), ann, bo) = (sam_and_sheet(), joined("ann"), joined("bo"))
    ann.send(ordering(id, blanks(1, 100, 100)))
    bo.send(ordering(id, blanks(2, 600, 200)))
    expect places_on(ann, id)
      == [rect(0, 0, 100, 100), rect(105, 0, 600, 200), rect(0, 205, 600, 200)]
    expect anonymous().send(ordering(id, blanks(1, 9, 9))) fails e and e.kind is :signed_out
  })
}

test "an order gets all of its pieces or none" {
  play(() => {
    ((_, id), ann) = (sam_and_sheet(), joined("ann"))
    expect ann.send(ordering(id, blanks(3, 400, 400))) fails e
      and e.message.starts_with("There's room for only 2 of those 3 on this sheet.")
    expect places_on(ann, id).is_empty()
  })
}

test "of four members who go for the same space at once, one gets it" {
  play(() => {
    (sam, id) = sam_and_sheet()
    sam.send(ordering(id, blanks(1, 700, 200)))
    wanted = Wanted { ..blanks(1, 200, 150), within: rect(705, 0, 295, 200) }
    members = ["ann", "bo", "cy", "di"].map(name => joined(name))
    replies = simulate(
      only: [],
      () => tasks.map_index(members.size, i => members[i].post_call(ordering(id, wanted))),
    )
    expect replies.count(reply => reply.status() == 200) == 1
    expect replies.count(reply => reply.contains("no room for that size in that space")) == 3
    expect places_on(sam, id) == [rect(0, 0, 700, 200), rect(705, 0, 200, 150)]
  })
}

test "an order is saved once, even if the server crashes or its disk fails" {
  play(() => {
    (_, id) = sam_and_sheet()
    ann = joined("ann")
    same_call = ann.with_header("idempotency-key", "first-order")
    _ = simulate(() => same_call.post_call(ordering(id, blanks(1, 100, 100))))
    same_call.send(ordering(id, blanks(1, 100, 100)))
    kill()
    start([])
    expect places_on(ann, id) == [rect(0, 0, 100, 100)]
  })
}

test "a part's name and note are shown only to its owner and the stewards" {
  play(() => {
    ((sam, id), ann, bo) = (sam_and_sheet(), joined("ann"), joined("bo"))
    ann.send(Server.orders.place(id, Seen.of(steel().offer()), blanks(1, 9, 9), "Gift", "Hush"))
    seen = [ann, sam, bo].map(member => copy member.send(Server.sheets.one(id)).orders[0])
    expect seen.map(order => "{order.owner} {order.label} {order.note}")
      == ["ann Gift Hush", "ann Gift Hush", "ann  "]
  })
}

test "a sheet takes 500 pieces, and no more" {
  play(() => {
    (sam, id) = sam_and_sheet()
    for _ in 0..10 { sam.send(ordering(id, blanks(50, 10, 10))) }
    expect sam.send(ordering(id, blanks(1, 10, 10))) fails e and e.message.contains("up to 500")
  })
}

test "a withdrawn order leaves a space, and the other pieces stay where they are" {
  play(() => {
    ((sam, id), ann, bo) = (sam_and_sheet(), joined("ann"), joined("bo"))
    ann.send(ordering(id, blanks(2, 100, 500)))
    withdrawing = Server.orders.withdraw(newest_order(ann, id))
    ann.send(ordering(id, blanks(1, 790, 500)))
    for other in [sam, bo] {
      expect other.send(withdrawing) fails e and e.kind is :not_found
    }

    ann.send(withdrawing)
    expect places_on(ann, id) == [rect(210, 0, 790, 500)]
    expect ann.send(Server.sheets.one(id)).spaces == [rect(0, 0, 205, 500)]
    expect ann.send(withdrawing) fails e and e.message == "You have no such order."
  })
}

test "an order can't be withdrawn from a locked sheet" {
  play(() => {
    ((sam, id), ann) = (sam_and_sheet(), joined("ann"))
    ann.send(ordering(id, blanks(1, 600, 500)))
    move(sam, id, [:locked])
    expect ann.send(Server.orders.withdraw(newest_order(ann, id))) fails e
      and e.message.contains("is locked for cutting")
  })
}

test "an order isn't taken at a price that the member wasn't shown" {
  play(() => {
    ((sam, id), ann) = (sam_and_sheet(), joined("ann"))
    change_terms(sam, id, price: 900)
    expect ann.send(ordering(id, blanks(1, 9, 9))) fails e and e.code == "changed_elsewhere"
  })
}
