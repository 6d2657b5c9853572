// What the server charges for cutting.
import calls { Edit, Seen }
import server/scenarios { checkpoint, kill, start, wait }
import ../share/placing { blanks }
import ./fixtures {
  change_terms, costs_for, last_mail, move, newest_order, order, orders_on, plain_steel, race,
  sam_and_sheet, still_waiting, too_dear, wait_for, withdraw,
}
import ./main { play }
import ./orders
import ./people { invited }
import ./sheets
import ./steward
import ./waiting

with scenarios

test "an order's metal is rounded down once, and each of its pieces pays the fee" {
  play(() => {
    ((sam, id), (ann, _), (bo, _)) =
      (sam_and_sheet(plain_steel(fee: 0.25)), invited("Ann"), invited("Bo"))
    order(ann, id, blanks(50, 2, 2))
    order(bo, id, blanks(3, 33, 33))
    expect costs_for(ann) == [12.58] and costs_for(bo) == [2.05]
    expect sam.send(Server.sheets.one(id)).orders.map(it => it.cost) == [12.58, 2.05]
  })
}

test "orders follow the fee and the price, and the claimed share follows neither" {
  play(() => {
    ((sam, id), (ann, _)) = (sam_and_sheet(plain_steel(fee: 1)), invited("Ann"))
    order(ann, id, blanks(2, 300, 200))
    expect costs_for(ann) == [50] and ann.send(Server.sheets.one(id)).claimed == 24
    change_terms(sam, id, fee: 0.25)
    expect costs_for(ann) == [48.50] and ann.send(Server.sheets.one(id)).claimed == 24
    change_terms(sam, id, price: 100)
    expect costs_for(ann) == [24.50] and ann.send(Server.sheets.one(id)).claimed == 24
    kill()
    start([])
    expect costs_for(ann) == [24.50] and ann.send(Server.sheets.one(id)).claimed == 24
  })
}

test "an order that's removed or canceled has no fee" {
  play(() => {
    ((sam, id), (ann, _), (bo, _)) =
      (sam_and_sheet(plain_steel(fee: 1)), invited("Ann"), invited("Bo"))
    order(ann, id, blanks(1, 300, 200))
    order(bo, id, blanks(1, 300, 200))
    expect costs_for(ann) == [25] and costs_for(bo) == [25]
    sam.send(Server.steward.remove_order(id, newest_order(sam, id), "No"))
    expect costs_for(ann) == [25] and costs_for(bo) == [0]
    move(sam, id, [:canceled])
    expect costs_for(ann) == [0] and orders_on(sam, id) == ["Ann 0 0 $0.00"]
  })
}

test "fees that come to more than the price don't make a sheet worth buying" {
  play(() => {
    (sam, id) = sam_and_sheet(plain_steel(fee: 100))
    order(sam, id, blanks(9, 100, 100))
    expect costs_for(sam) == [936] and sam.send(Server.sheets.one(id)).claimed == 18
    expect move(sam, id, [:locked]) fails e and e.message.contains("until 20% of it is claimed")
  })
}

test "only a steward changes the fee, and only while the sheet is open" {
  play(() => {
    ((sam, id), (ann, _)) = (sam_and_sheet(plain_steel(fee: 1)), invited("Ann"))
    order(ann, id, blanks(1, 500, 300))
    expect change_terms(ann, id, fee: 0) fails e and e.kind is :forbidden
    move(sam, id, [:locked])
    expect change_terms(sam, id, fee: 0) fails e and e.message.contains("is locked for cutting")
    expect costs_for(ann) == [61]
  })
}

test "an order or a request to wait is refused if the fee isn't the one that was seen" {
  play(() => {
    (sam, id) = sam_and_sheet(plain_steel(fee: 1))
    (seen, wanted) = (Seen.of(plain_steel(fee: 1).offer()), blanks(1, 300, 200))
    change_terms(sam, id, fee: each(0.99, 1.01))
    expect sam.send(Server.orders.place(id, seen, wanted, "Lid")) fails e
      and e.message.contains("has changed")
    expect sam.send(Server.waiting.join(id, seen, wanted.blank, 1, 99, "Lid")) fails e
      and e.message.contains("has changed")
    expect costs_for(sam).is_empty()
  })
}

test "a waiting order's limit has to cover each piece's fee, and a lower fee may place it" {
  play(() => {
    ((sam, id), (bo, _)) = (sam_and_sheet(plain_steel(fee: 0.5)), invited("Bo"))
    order(sam, id, blanks(1, 1000, 400))
    _ = wait_for(bo, id, blanks(2, 300, 200), "Lids", limit: 48.99)
    withdraw(sam)
    expect still_waiting(bo) == ["Lids"] and costs_for(bo) == [0]
    expect wait_for(sam, id, blanks(2, 300, 200), limit: 49)?.cost == 49

    since = checkpoint()
    change_terms(sam, id, fee: 0.49)
    wait(1m)
    expect costs_for(bo) == [48.98] and last_mail(since, "bo").contains("and costs $48.98.")
  })
}

// ## Nobody pays more than they were told

test "the fee goes up only if a lower price makes up for it in every order" {
  play(() => {
    ((sam, id), (ann, _), (bo, _)) = (sam_and_sheet(plain_steel()), invited("Ann"), invited("Bo"))
    order(ann, id, blanks(1, 500, 300))
    order(bo, id, blanks(2, 100, 100))
    expect change_terms(sam, id, fee: 0.01) fails e and e.message == too_dear
    expect change_terms(sam, id, price: 100, fee: 2.01) fails e and e.message == too_dear
    expect costs_for(ann) == [60] and costs_for(bo) == [8]
    change_terms(sam, id, price: 100, fee: 2)
    expect costs_for(ann) == [32] and costs_for(bo) == [8]

    withdraw(ann)
    withdraw(bo)
    change_terms(sam, id, price: 200, fee: 100)
  })
}

test "when a higher fee races an order or a request to wait, only the first is accepted" {
  (lag, is_waiting) = (each(0, 2), each(false, true))
  play(() => {
    ((sam, id), (bo, _)) = (sam_and_sheet(plain_steel()), invited("Bo"))
    (seen, wanted) = (Seen.of(plain_steel().offer()), blanks(1, 300, 200))
    raising = Server.steward.set_terms(id, Edit.of(plain_steel(), plain_steel(fee: 2)))
    told = race([1, lag], i => match i {
      0 => _ = sam.send(raising)
      _ if is_waiting => _ = bo.send(Server.waiting.join(id, seen, wanted.blank, 1, 99, "Lid"))
      else => bo.send(Server.orders.place(id, seen, wanted, "Lid"))
    })

    expect told == [lag == 2, lag == 0]
    expect if lag == 0 { costs_for(bo) == [24] } else { costs_for(bo).is_empty() }
  })
}
