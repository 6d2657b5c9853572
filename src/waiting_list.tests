// Waiting orders get their places.
import calls { Edit }
import server/scenarios { checkpoint, kill, start, wait }
import ../share/geometry { Plate, rect }
import ../share/placing { blanks }
import ../share/terms { Terms }
import ./fixtures {
  last_mail, places_on, mail_count, move, newest_order, order, orders_on, plain_steel,
  sam_and_full_sheet, sam_and_sheet, still_waiting, wait_for, withdraw,
}
import ./main { play }
import ./my_pieces
import ./orders
import ./people { invited }
import ./sheets
import ./steward

with scenarios

test "an order waits through a restart, and gets the room that's freed" {
  play(() => {
    ((sam, id, ann), (bo, _), since) = (sam_and_full_sheet(), invited("Bo"), checkpoint())
    expect order(bo, id, blanks(1, 300, 200)) fails e and e.message.starts_with("There's no room")
    expect wait_for(bo, id, blanks(1, 300, 200), "Lid", "Deburr it") is none
    expect ann.send(Server.sheets.one(id)).claimed == 80

    kill()
    start([])
    withdraw(ann)
    sheet = bo.send(Server.sheets.one(id))
    expect orders_on(sam, id) == ["Bo 0 0 $24.00"] and sheet.claimed == 12
    expect sheet.orders[0].label == "Lid" and sheet.orders[0].note == "Deburr it"
    expect bo.send(Server.my_pieces.list()).map(it => it.progress) == [:ordered]
    wait(1m)
    expect mail_count(since, "bo") == 1 and mail_count(since, "ann") == 0
    expect last_mail(since, "bo").contains("a sheet of Steel, and costs $24.00.")
  })
}

test "waiting orders that fit are placed in turn, ahead of any later order" {
  play(() => {
    (sam, id) = sam_and_sheet(plain_steel())
    [ann, bo, cy, di, ed] =
      ["Ann", "Bo", "Cy", "Di", "Ed"].map(name => invited(name).0) else panic("there are five")
    order(ann, id, blanks(1, 600, 400))
    order(cy, id, blanks(1, 395, 400))
    _ = wait_for(bo, id, blanks(1, 700, 300), "Large")
    _ = wait_for(di, id, blanks(1, 500, 300))
    _ = wait_for(ed, id, blanks(1, 400, 300))
    _ = wait_for(bo, id, blanks(1, 90, 200), "Small")
    withdraw(ann)
    expect order(ann, id, blanks(1, 500, 300)) fails e and e.message.starts_with("There's no room")
    expect orders_on(sam, id) == ["Cy 605 0 $63.20", "Di 0 0 $60.00", "Bo 505 0 $7.20"]
    expect still_waiting(bo) == ["Large"] and still_waiting(ed).size == 1

    // Only one of those two fits this.
    narrow = Terms { ..plain_steel(), plate: Plate { width: 700, height: 300, gap: 5 }, price: 84 }
    expect orders_on(sam, sam.send(Server.steward.open_sheet(narrow))) == ["Bo 0 0 $84.00"]
  })
}

test "reopening a sheet places a waiting order, and makes a new layout" {
  play(() => {
    ((sam, id), (ann, _), (bo, _)) = (sam_and_sheet(plain_steel()), invited("Ann"), invited("Bo"))
    order(ann, id, blanks(1, 500, 300))
    move(sam, id, [:locked])
    locked = sam.send(Server.sheets.one(id))
    expect wait_for(bo, id, blanks(1, 200, 100)) is none
    expect sam.send(Server.sheets.one(id)) == locked and locked.layout == 1

    move(sam, id, [:open, :locked])
    expect orders_on(sam, id) == ["Ann 0 0 $60.00", "Bo 505 0 $8.00"]
    expect sam.send(Server.sheets.one(id)).layout == 2
  })
}

test "a new sheet takes only whole orders, turned only with permission" {
  play(() => {
    (sam, id, _) = sam_and_full_sheet()
    _ = wait_for(invited("Bo").0, id, blanks(3, 300, 300))
    _ = wait_for(invited("Cy").0, id, blanks(1, 200, 450))
    _ = wait_for(invited("Di").0, id, blanks(1, 200, 450, may_turn: true))
    expect wait_for(invited("Ed").0, id, blanks(1, 1100, 100)) fails e
      and e.message.contains("can't wait")
    small = Terms { ..plain_steel(), plate: Plate { width: 700, height: 300, gap: 5 }, price: 84 }
    new = sam.send(Server.steward.open_sheet(small))
    expect orders_on(sam, new) == ["Di 0 0 $36.00"]
      and places_on(sam, new) == [rect(0, 0, 450, 200)]
  })
}

test "each limit has its own refusal, and the eight oldest of 50 are placed" {
  set_time_limit(2m)
  play(() => {
    ((sam, id, ann), square) = (sam_and_full_sheet(), blanks(1, 200, 200))
    members = ["Bo", "Cy", "Di", "Ed", "Flo"].map(name => invited(name).0)
    for member in members {
      for i in 0..10 { _ = wait_for(member, id, square, "{i}") }
      expect wait_for(member, id, square) fails e and e.message.starts_with("You have 10 orders")
    }

    expect wait_for(invited("Gus").0, id, square) fails e and e.message.contains("full, with 50")
    withdraw(ann)
    places = [0, 205].flat_map(top => [0, 205, 410, 615].map(left => "Bo {left} {top} $16.00"))
    expect orders_on(sam, id) == places and still_waiting(members[0]) == ["8", "9"]
    expect members.sum(member => still_waiting(member).size) == 42
  })
}

test "a steward's removal frees room too, even for the waiting order of whoever is removed" {
  play(() => {
    ((sam, id, ann), since) = (sam_and_full_sheet(), checkpoint())
    _ = wait_for(ann, id, blanks(1, 300, 200))
    [first] = sam.send(Server.sheets.one(id)).orders else panic("it has one")
    if each(true, false) {
      sam.send(Server.steward.remove_order(id, first.id, "Too large"))
    } else {
      sam.send(Server.steward.remove_all_orders(id, first.owner_id, "Too large"))
    }

    expect ann.send(Server.my_pieces.list()).map(it => it.progress) == [:ordered, :removed]
    wait(1m)
    expect orders_on(sam, id) == ["Ann 0 0 $24.00"] and mail_count(since, "ann") == 2
  })
}

test "an edit goes through the list of the sheet's new metal, which is then fixed" {
  play(() => {
    ((sam, id, ann), tin) = (sam_and_full_sheet(), Terms { ..plain_steel(), metal: "Tin" })
    other = sam.send(Server.steward.open_sheet(tin))
    _ = wait_for(ann, id, blanks(1, 300, 200))
    _ = sam.send(Server.steward.set_terms(other, Edit.of(tin, plain_steel())))
    expect orders_on(sam, other) == ["Ann 0 0 $24.00"]
    expect sam.send(Server.steward.set_terms(other, Edit.of(plain_steel(), tin))) fails _

    // Once placed, it doesn't return to the list.
    move(sam, other, [:canceled])
    expect still_waiting(ann).is_empty()
  })
}

test "it may lie across the line where a row was, once that row has gone" {
  play(() => {
    ((sam, id), (ann, ann_id)) = (sam_and_sheet(plain_steel()), invited("Ann"))
    for _ in 0..2 { order(ann, id, blanks(1, 1000, 150)) }
    order(sam, id, blanks(1, 1000, 150))
    _ = wait_for(sam, id, blanks(1, 100, 305))
    sam.send(Server.steward.remove_all_orders(id, ann_id, "Moved away"))
    expect places_on(sam, id) == [rect(0, 310, 1000, 150), rect(0, 0, 100, 305)]
  })
}

test "it's passed over if the sheet would have more than 500 pieces" {
  set_time_limit(2m)
  play(() => {
    (sam, id) = sam_and_sheet(plain_steel())
    for _ in 0..10 { order(sam, id, blanks(49, 10, 10)) }
    order(sam, id, blanks(10, 10, 10))
    for count in [11, 10] { _ = wait_for(sam, id, blanks(count, 10, 10), "{count}") }
    sam.send(Server.orders.withdraw(newest_order(sam, id)))
    expect places_on(sam, id).size == 500 and still_waiting(sam) == ["11"]
  })
}
