import calls { Edit, Seen }
import server/scenarios { checkpoint, set_peer, wait }
import ../share/placing { blanks }
import ../share/stages { Pickup }
import ../share/terms { Terms }
import ./account { joined }
import ./fixtures {
  change_terms, hand_over, last_mail, mail_count, move, newest_order, ordering, sam_and_sheet,
  steel,
}
import ./main { play }
import ./orders
import ./steward

with scenarios

test "a member is mailed when their own pieces are ready, but not again after an undo" {
  play(() => {
    ((sam, id), ann, bo) = (sam_and_sheet(), joined("ann"), joined("bo"))
    ann.send(ordering(id, blanks(2, 300, 500)))
    bo.send(ordering(id, blanks(1, 100, 100)))
    since = checkpoint()
    move(sam, id, [:locked, :cut])
    hand_over(sam, id, "ann", :ready)
    hand_over(sam, id, "ann", :collected)
    hand_over(sam, id, "ann", :ready)
    wait(1m)
    expect mail_count(since, "ann") == 1 and mail_count(since, "bo") == 0
    expect last_mail(since, "ann").contains("Your pieces of Mild steel, 2 mm have been cut")
    expect last_mail(since, "ann").contains("https://app.example/my-pieces")
  })
}

test "a member is mailed once if their order is removed, or their sheet is canceled" {
  play(() => {
    ((sam, id), ann, bo) = (sam_and_sheet(), joined("ann"), joined("bo"))
    for member in [copy ann, ann, bo] { member.send(ordering(id, blanks(1, 100, 100))) }
    since = checkpoint()
    sam.send(Server.steward.remove_order(id, newest_order(sam, id), "Ordered by mistake"))
    move(sam, id, [:canceled])
    wait(1m)
    expect mail_count(since, "ann") == 1 and last_mail(since, "ann").contains("you owe nothing")
    expect mail_count(since, "bo") == 1 and last_mail(since, "bo").contains("The steward's reason")
  })
}

test "a mail that's held up isn't sent if the steward has undone Ready since" {
  play(() => {
    ((sam, id), ann) = (sam_and_sheet(), joined("ann"))
    ann.send(ordering(id, blanks(2, 300, 500)))
    move(sam, id, [:locked, :cut])
    set_peer("smtp", :down)
    hand_over(sam, id, "ann", :ready)
    hand_over(sam, id, "ann", :waiting)
    wait(1m)
    since = checkpoint()
    set_peer("smtp", :ok)
    wait(20m)
    expect mail_count(since, "ann") == 0
  })
}

test "a mail that's held up names the metal that was ordered, though the sheet's has changed" {
  play(() => {
    ((sam, id), ann) = (sam_and_sheet(), joined("ann"))
    ann.send(ordering(id, blanks(1, 100, 100)))
    set_peer("smtp", :down)
    sam.send(Server.steward.remove_order(id, newest_order(sam, id), "We can only get tin"))
    change_terms(sam, id, metal: "Tin")
    wait(1m)
    since = checkpoint()
    set_peer("smtp", :ok)
    wait(20m)
    expect last_mail(since, "ann").starts_with("Your order for Mild steel, 2 mm won't be cut.")
  })
}

// ## Whatever a steward does while the relay is down

type Member = ann | bo
type Step = mark(Member, Pickup) | remove_an_order(Member) | change_metal
type Steps = List<Step> where 12 <= it.size <= 24

test "each member is then mailed all of their news that's still true, and nothing else" (
  steps: Steps,
) {
  set_time_limit(2m)
  play(() => {
    ((sam, cut), members) = (sam_and_sheet(), Member.all.map(it => joined(it.name)))
    for member in members { member.send(ordering(cut, blanks(1, 300, 500))) }
    move(sam, cut, [:locked, :cut])
    var terms = steel(), pickups = [Pickup.waiting; 2], news = List<(Member, Text)>()
    open = sam.send(Server.steward.open_sheet(terms))
    ready = "Your pieces of Mild steel, 2 mm have been cut"
    set_peer("smtp", :down, optional: true)
    for i, step in steps {
      match step {
        :mark(who, pickup) => {
          hand_over(sam, cut, who.name, pickup)
          if pickups[Int(who)] is :waiting and pickup is :ready { news.push((who, ready)) }
          pickups[Int(who)] = pickup
        }
        :remove_an_order(who) => {
          members[Int(who)].send(
            Server.orders.place(open, Seen.of(terms.offer()), blanks(1, 9, 9), "Shim", "")
          )
          sam.send(Server.steward.remove_order(open, newest_order(sam, open), "Too small"))
          news.push((who, "Your order for {terms.metal} won't be cut"))
        }
        :change_metal => {
          change = Edit.of(terms, Terms { ..terms, metal: "Alloy {i}" })
          terms = sam.send(Server.steward.set_terms(open, change))
        }
      }
    }

    since = checkpoint()
    set_peer("smtp", :ok, optional: true)
    wait(20m)
    news.retain(((who, text)) => text != ready or pickups[Int(who)] is not :waiting)
    for who in Member.all {
      mails = since.outgoing_calls("MAIL {who.name}@example.com")
      expect mails.size == news.count(it => it.0 == who)
      for (to, text) in news {
        if to != who { continue }
        expect mails.count(mail => mail.contains(text)) == news.count(it => it == (who, text))
      }
    }
  })
}
