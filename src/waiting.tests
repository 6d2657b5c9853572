// Joining a waiting list, and leaving it.
import server/scenarios { checkpoint, wait }
import ../share/geometry { rect }
import ../share/placing { blanks }
import ../share/terms { Terms }
import ./fixtures {
  change_terms, places_on, mail_count, move, order, plain_steel, sam_and_full_sheet, sam_and_sheet,
  still_waiting, wait_for,
}
import ./main { play }
import ./my_pieces
import ./people { invited }
import ./sheets
import ./steward
import ../share/stages { Stage }
import ./orders

with scenarios

test "a waiting order costs nothing, changes no sheet, and only its owner withdraws it" {
  play(() => {
    ((sam, id, ann), (bo, _)) = (sam_and_full_sheet(), invited("Bo"))
    before = bo.send(Server.sheets.one(id))
    expect wait_for(bo, id, blanks(1, 300, 200), "Lid") is none
    expect bo.send(Server.sheets.one(id)) == before
    [own] = bo.send(Server.my_pieces.list()) else panic("he has one")
    expect own.progress is :waiting and own.cost == 0 and own.limit == 24 and own.metal == "Steel"

    for other in [ann, sam] {
      expect still_waiting(other).is_empty()
      expect other.send(Server.orders.withdraw(own.id)) fails e and e.kind is :not_found
    }

    bo.send(Server.orders.withdraw(own.id))
    expect bo.send(Server.my_pieces.list()).is_empty()
  })
}

test "an order that wouldn't all fit the empty sheet can't wait" {
  play(() => {
    (sam, id, _) = sam_and_full_sheet()
    for wanted in [blanks(1, 1100, 100), blanks(1, 100, 600), blanks(2, 500, 500)] {
      expect wait_for(sam, id, wanted) fails e and e.message == refusals.too_large_to_wait
    }

    for wanted in [blanks(1, 1000, 500), blanks(1, 200, 600, may_turn: true)] {
      expect wait_for(sam, id, wanted) is none
    }
  })
}

test "joining is stopped if the sheet isn't of the metal that the member saw" {
  play(() => {
    (sam, id) = sam_and_sheet(plain_steel())
    change_terms(sam, id, metal: "Tin")
    seen = Seen.of(plain_steel().offer())
    expect sam.send(Server.waiting.join(id, seen, blanks(1, 9, 9).blank, 1, 5, "Shim")) fails e
      and e.code == "changed_elsewhere"
  })
}

test "as it joins, it goes to the oldest open sheet of its metal that suits, with no mail" {
  play(() => {
    ((sam, id), (bo, _)) = (sam_and_sheet(plain_steel()), invited("Bo"))
    order(sam, id, blanks(1, 500, 300))
    move(sam, id, [:locked] + each(List<Stage>(), [Stage.cut].list(), [Stage.canceled].list()))
    ids = [("Brass", Price(200)), ("Steel", 200.25), (" STEEL ", 200), ("Steel", 100)].map(
      ((metal, price)) => sam.send(Server.steward.open_sheet(Terms {
        ..plain_steel(),
        metal,
        price,
      }))
    )

    since = checkpoint()
    placed = wait_for(bo, id, blanks(1, 200, 100)) else panic("there was room")
    expect placed.sheet_id == ids[2]
      and placed.places == [rect(0, 0, 200, 100)]
      and placed.cost == 8
    expect ids.map(it => places_on(bo, it).size) == [0, 0, 1, 0] and still_waiting(bo).is_empty()
    wait(1m)
    expect mail_count(since, "bo") == 0
  })
}

test "a member's ten are counted over every metal, and withdrawing one makes room" {
  play(() => {
    ((sam, id, _), (bo, _)) = (sam_and_full_sheet(), invited("Bo"))
    tin = sam.send(Server.steward.open_sheet(Terms { ..plain_steel(), metal: "Tin" }))
    move(sam, tin, [:canceled])
    for i in 0..10 {
      _ = wait_for(bo, if i < 4 { tin } else { id }, blanks(1, 200, 200))
    }

    expect wait_for(bo, tin, blanks(1, 200, 200)) fails e and e.message.starts_with("You have 10")
    bo.send(Server.orders.withdraw(bo.send(Server.my_pieces.list())[0].id))
    expect wait_for(bo, tin, blanks(1, 200, 200)) is none
  })
}
