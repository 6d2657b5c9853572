import calls { Seen }
import server/access_test { Customer }
import server/scenarios { anonymous, checkpoint, wait }
import server/two_worlds
import ../share/geometry { rect }
import ../share/placing { Wanted, blanks }
import ./account { joined, signed_in }
import ./fixtures {
  first_waiting, move, newest_order, ordering, plain_steel, sam_and_full_sheet, sam_and_sheet,
  steel, wait_for,
}
import ./main { play }
import ./people { invited, invited_as }
import ./steward
import ./orders
import ./waiting

// This fails if a user can see or change what's another's, or use what's only for staff. It finds
// each export by itself. What the app is meant to share is listed here.
test "each route keeps users apart" with scenarios {
  set_time_limit(5m)
  access_test.run(play, set_up_users, [
    :shared("/_calls/account/join"),
    :shared("/_calls/reset/*"),
    :shared("/_calls/sheets/*"),
    :shared_input("/_calls/orders/place", "sheet_id"),
    :shared_input("/_calls/waiting/join", "sheet_id"),
    :shared_input("/_calls/owners/on_sheet", "id"),
  ])
}

// The test above lets a `:shared` route send anything. The next few play a scene twice, changing
// only a secret, and fail if any route then sends an outsider something different.
test "only stewards can tell what a member's email address is" with scenarios {
  set_time_limit(5m)
  two_worlds.run(play, worlds => {
    (admin, (bo, _)) = (signed_in("admin"), invited("bo"))
    _ = worlds.secretly_either(
      owner: admin,
      outsiders: [bo, anonymous()],
      () => admin.post_call(Server.people.invite("Ann", "ann@example.com", :member)),
      () => admin.post_call(Server.people.invite("Ann", "amy@example.com", :member)),
    )

    bo.send(ordering(admin.send(Server.steward.open_sheet(steel())), blanks(1, 100, 100)))
  })
}

// These two have outsiders sign in with every password in the scene, which isn't theirs to know.
// The test that follows them tries a wrong one.
const signing_in: [Str] = ["POST /_calls/account/sign_in"]

test "nor can a member tell the address of another who has the same name" with scenarios {
  set_time_limit(5m)
  two_worlds.run(play, worlds => {
    ((sam, id), (alex, _), bo) = (sam_and_sheet(), invited("alex"), joined("bo"))
    for member in [copy alex, copy bo] { member.send(ordering(id, blanks(1, 100, 100))) }
    wanted = ordering(id, blanks(1, 100, 100))
    _ = worlds.secretly_either(
      owner: sam,
      outsiders: [alex, bo, anonymous()],
      () => invited_as("Alex", "am").0.post_call(wanted),
      () => invited_as("Alex", "al").0.post_call(wanted),
    )
  }, except: signing_in)
}

test "only stewards can tell that a member is disabled" with scenarios {
  set_time_limit(5m)
  two_worlds.run(play, worlds => {
    ((sam, id), (ann, ann_id), bo) = (sam_and_sheet(), invited("ann"), joined("bo"))
    for member in [ann, copy bo] { member.send(ordering(id, blanks(1, 100, 100))) }
    _ = worlds.secretly(
      owner: sam,
      outsiders: [bo, anonymous()],
      () => sam.post_call(Server.people.set_disabled(ann_id, true)),
    )
  }, except: signing_in)
}

test "without the password, signing in doesn't tell who has an account or is disabled"
    with scenarios {
  play(() => {
    ((_, ann_id), _) = (invited("ann"), invited("bo"))
    signed_in("admin").send(Server.people.set_disabled(ann_id, true))
    replies = ["ann", "bo", "nobody"].map(name => {
      reply = anonymous().post_call(Server.account.sign_in("{name}@example.com", "a-wrong-guess"))
      "{reply.status()} {reply.body}"
    })

    expect replies[0].starts_with("400") and replies.all(reply => reply == replies[0])
  })
}

test "no other member can tell what a part is called, or what its note says" with scenarios {
  set_time_limit(5m)
  two_worlds.run(play, worlds => {
    ((_, id), ann, bo) = (sam_and_sheet(), joined("ann"), joined("bo"))
    (offer, wanted) = (Seen.of(steel().offer()), blanks(1, 100, 100))
    _ = worlds.secretly_either(
      owner: ann,
      outsiders: [copy bo, anonymous()],
      () => ann.post_call(Server.orders.place(id, offer, wanted, "Rose", "For Bo's birthday")),
      () => ann.post_call(Server.orders.place(id, offer, wanted, "Hinge", "")),
    )

    bo.send(ordering(id, wanted))
  })
}

test "no other member can tell why an order was removed" with scenarios {
  set_time_limit(5m)
  two_worlds.run(play, worlds => {
    ((sam, id), ann, bo) = (sam_and_sheet(), joined("ann"), joined("bo"))

    // Bo has a removed order of his own, and each of them has another that stays.
    for member in [copy ann, copy bo, copy bo] { member.send(ordering(id, blanks(1, 100, 100))) }
    sam.send(Server.steward.remove_order(id, newest_order(sam, id), "Ordered twice"))
    ann.send(ordering(id, blanks(1, 100, 100)))
    anns = newest_order(sam, id)
    _ = worlds.secretly_either(
      owner: ann,
      outsiders: [copy bo, anonymous()],
      () => sam.post_call(Server.steward.remove_order(id, anns, "Your dues are three months late")),
      () => sam.post_call(Server.steward.remove_order(id, anns, "Too thin")),
    )

    expect bo.send(Server.orders.withdraw(anns)) fails e and e.kind is :not_found
  })
}

test "no other member can tell why all of a member's orders were removed" with scenarios {
  set_time_limit(5m)
  two_worlds.run(play, worlds => {
    ((sam, id), (ann, ann_id), bo) = (sam_and_sheet(), invited("ann"), joined("bo"))
    for member in [copy ann, copy bo, copy ann] { member.send(ordering(id, blanks(1, 100, 100))) }
    _ = worlds.secretly_either(
      owner: ann,
      outsiders: [bo, anonymous()],
      () => sam.post_call(Server.steward.remove_all_orders(id, ann_id, "Your dues are late")),
      () => sam.post_call(Server.steward.remove_all_orders(id, ann_id, "Too thin")),
    )
  })
}

test "no other member can tell that an order is waiting, or has been removed" with scenarios {
  set_time_limit(5m)
  is_removed = each(false, true)
  two_worlds.run(play, worlds => {
    ((sam, id, ann), bo) = (sam_and_full_sheet(), joined("bo"))
    _ = wait_for(ann, id, blanks(1, 400, 400))

    // Its limit is too low for it to be placed when Ann withdraws, after which she'd rightly see
    // it.
    (offer, blank) = (Seen.of(plain_steel().offer()), blanks(1, 300, 200).blank)
    _ = worlds.secretly(owner: bo, outsiders: [ann, anonymous()], () => {
      reply = bo.post_call(Server.waiting.join(id, offer, blank, 1, 23, "Rose", "For Ann"))
      if is_removed {
        bos = sam.send(Server.steward.waiting_lists()).lists[0].orders[1].id
        sam.send(Server.steward.remove_waiting(bos, "Too thin"))
      }

      reply
    })
  })
}

// Replies aren't the only way out of the server.
test "a part's name, its note and a removal's reason are never logged or mailed" with scenarios {
  play(() => {
    ((sam, id), (ann, ann_id), since) = (sam_and_sheet(), invited("ann"), checkpoint())
    offer = Seen.of(steel().offer())
    expect ann.send(
      Server.orders.place(id, offer, blanks(1, 2000, 9), "Rosebud", "Hush-hush")
    ) fails _
    ann.send(Server.orders.place(id, offer, blanks(1, 9, 9), "Rosebud", "Hush-hush"))
    removing = Server.steward.remove_order(id, newest_order(sam, id), "Unpaid dues")
    sam.send(removing)
    expect sam.send(removing) fails _
    for _ in 0..2 {
      ann.send(Server.orders.place(id, offer, blanks(1, 9, 9), "Rosebud", ""))
    }

    sam.send(Server.steward.remove_all_orders(id, ann_id, "Unpaid dues"))

    // One waiting order is removed, and the other placed.
    move(sam, id, [:canceled])
    for _ in 0..2 {
      _ = wait_for(ann, id, blanks(1, 9, 9), "Rosebud", "Hush-hush")
    }

    sam.send(Server.steward.remove_waiting(first_waiting(sam), "Unpaid dues"))
    _ = sam.send(Server.steward.open_sheet(steel()))
    wait(1m)
    expect since.places_reached("Mild steel") == [:mail("ann@example.com")]
    for secret in ["Rosebud", "Hush-hush", "Unpaid dues"] {
      expect since.places_reached(secret).is_empty()
    }
  })
}

// List what a lower role may use after `except`, so that a route that's added later is refused too.
const only_for_admins = """
  /_calls/people/* except /_calls/people/list /_calls/people/invite /_calls/people/withdraw
  /_calls/people/set_disabled
  """

// This is called for each of two users, on one server. If the test can't make an export work, it
// prints a line to add here, and a release waits for that.
fn set_up_users(name: Str) -> Customer {
  (user, signed_out, admin) = (joined(name), joined("old-{name}"), signed_in("admin"))
  expect signed_out.post("/_calls/sign_out", "").status() == 204
  ((clerk, _), (leaver, leaver_id)) =
    (invited("clerk-{name}", :steward), invited("left-{name}", :steward))
  sheet_id = admin.send(Server.steward.open_sheet(steel()))
  _ = wait_for(user, sheet_id, blanks(1, 1000, 500), limit: 0)
  for member in [copy user, copy leaver] { member.send(ordering(sheet_id, blanks(1, 100, 100))) }
  user.send(ordering(sheet_id, Wanted { ..blanks(1, 100, 100), within: rect(0, 0, 1000, 500) }))
  Customer {
    people: [user],
    staff: [copy admin, copy clerk],  // They may see every user's data.
    staff_only: ["/_calls/people/*", "/_calls/steward/*"],
    refused: [(signed_out, "/_calls/account/my_name"), (clerk, only_for_admins)],
    leavers: [(leaver, admin.new_call(Server.people.set_disabled(leaver_id, true)))],
  }
}
