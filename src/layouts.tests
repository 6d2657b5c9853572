// The number that ties a printout to its layout.
import calls { Edit }
import server/scenarios { TestClient, kill, start }
import ../share/placing { blanks }
import ../share/terms { Terms }
import ./account { joined }
import ./fixtures { move, newest_order, order, sam_and_plain_sheet }
import ./main { play }
import ./orders
import ./sheets { ShownOrder }
import ./steward

with scenarios

fn number(member: TestClient, id: Str) -> Int? { member.send(Server.sheets.one(id)).layout }

fn change_note(sam: TestClient, id: Str, note: Str) {
  terms = sam.send(Server.sheets.one(id)).terms
  _ = sam.send(Server.steward.set_terms(id, Edit.of(terms, Terms { ..terms, note })))
}

test "a lock takes the next number only if an order has come or gone since the last" {
  play(() => {
    ((sam, id), ann, bo) = (sam_and_plain_sheet(), joined("Ann"), joined("Bo"))
    order(ann, id, blanks(1, 500, 300))
    expect number(sam, id) is none
    move(sam, id, [:locked])
    expect number(sam, id) == 1

    move(sam, id, [:open])
    expect number(sam, id) is none
    order(bo, id, blanks(1, 200, 100))
    move(sam, id, [:locked])
    expect number(sam, id) == 2

    move(sam, id, [:open])
    change_note(sam, id, "Cutting on Friday")
    move(sam, id, [:locked])
    expect number(sam, id) == 2

    move(sam, id, [:open])
    order(bo, id, blanks(1, 50, 50))
    bo.send(Server.orders.withdraw(newest_order(bo, id)))
    move(sam, id, [:locked])
    expect number(sam, id) == 3
    kill()
    start([])
    expect number(bo, id) == 3
    move(sam, id, [:cut])
    expect number(bo, id) == 3
  })
}

// ## A model that counts at each lock

type Step = place | withdraw | remove | refused_order | change_note | restart | lock_and_reopen
type Steps = List<Step> where 8 <= it.size <= 20

test "whatever happens between locks, each has the number that the rule gives" (steps: Steps) {
  set_time_limit(2m)
  play(() => {
    ((sam, id), bo) = (sam_and_plain_sheet(), joined("Bo"))
    order(sam, id, blanks(1, 500, 300))
    var expected = 0, has_changed = true, bos = List<Text>(), seen = Map<Int, List<ShownOrder>>()
    for i, step in steps + [Step.lock_and_reopen] {
      match step {
        :place => {
          order(bo, id, blanks(1, 9, 9))
          bos.push(newest_order(bo, id))
          has_changed = true
        }
        :withdraw => {
          bo.send(Server.orders.withdraw(bos.pop() else continue))
          has_changed = true
        }
        :remove => {
          sam.send(Server.steward.remove_order(id, bos.pop() else continue, "Too small"))
          has_changed = true
        }
        :refused_order => expect order(bo, id, blanks(1, 2000, 9)) fails _
        :change_note => change_note(sam, id, "Note {i}")
        :restart => {
          kill()
          start([])
        }
        :lock_and_reopen => {
          if has_changed { expected += 1 }
          has_changed = false
          move(sam, id, [:locked])
          sheet = sam.send(Server.sheets.one(id))
          expect sheet.layout == expected
          expect seen.get_or_insert(expected, sheet.orders) == sheet.orders
          move(sam, id, [:open])
        }
      }
    }
  })
}
