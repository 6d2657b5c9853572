// A workshop with realistic data in it, for screenshots and for tests of how the screens look.
import test_tabs { css }
import server/scenarios { TestClient, anonymous, checkpoint }
import ../share/geometry { Plate }
import ../share/placing { blanks }
import ../share/terms { Terms }
import ./account { mailed_code, signed_in }
import ./fixtures { move, order, wait_for }
import ./main { play }
import ./people
import ./reset
import ./roles { Role }
import ./steward

// `filling` is a sheet that's still open, and `done` one that has been cut.
pub data Workshop { steward: TestClient, member: TestClient, filling: Text, done: Text }

pub fn busy_workshop() -> Workshop {
  sam = person("Sam Okafor", :steward)
  (priya, jo, lars) = (person("Priya Raman"), person("Jo Whitlock"), person("Lars Eklund"))

  small = Plate { width: 600, height: 300, gap: 1.5 }
  done = open(sam, Terms { metal: "Brass C260, 1 mm", plate: small, price: 96.5, target: 60 })
  order(priya, done, blanks(2, 180, 180), "Clock face")
  order(lars, done, blanks(6, 90, 40, may_turn: true), "Name plates", "Leave the film on, please.")
  order(jo, done, blanks(1, 420, 110), "Kick plate")
  move(sam, done, [:locked, :cut])

  square = Plate { width: 1000, height: 1000, gap: 3 }
  alloy = open(sam, Terms { metal: "Aluminum 5052, 3 mm", plate: square, price: 142, target: 50 })
  order(jo, alloy, blanks(2, 480, 320), "Pannier sides")
  order(lars, alloy, blanks(3, 300, 260, may_turn: true), "Router table")

  large = Plate { width: 2000, height: 1000, gap: 4 }
  note = "Going on the plasma table as soon as we have enough. Expect a little mill scale."
  filling = open(sam, Terms {
    metal: "Mild steel, 2 mm",
    plate: large,
    price: 118,
    fee: 0.35,
    target: 70,
    note,
  })

  order(jo, filling, blanks(2, 520, 340), "Fire pit sides")
  order(priya, filling, blanks(1, 410, 220), "Amp chassis", "I'll bend it myself.")
  order(lars, filling, blanks(4, 120, 90, may_turn: true), "Caster plates")
  order(sam, filling, blanks(1, 280, 900, may_turn: true), "Bench shelf")
  order(priya, filling, blanks(3, 160, 160), "Gussets")
  _ = wait_for(priya, filling, blanks(2, 900, 450), "Tool chest", "Any time before spring.")
  _ = wait_for(lars, filling, blanks(1, 1200, 600, may_turn: true), "Welding table", limit: 50)
  _ = wait_for(jo, done, blanks(4, 100, 100), "Coasters")
  Workshop { steward: sam, member: priya, filling, done }
}

fn person(name: Str, role: Role = :member) -> TestClient {
  (login, since) = (name.cut(' ').0.lower_ascii(), checkpoint())
  signed_in("admin").send(Server.people.invite(name, "{login}@example.com", role))
  anonymous().send(Server.reset.set_password(mailed_code(login, since), "a-password"))
  signed_in(login)
}

fn open(sam: TestClient, terms: Terms) -> Text { sam.send(Server.steward.open_sheet(terms)) }

test "a steward's links fit the bar at every width" with scenarios, test_tabs {
  set_time_limit(2m)
  play(() => {
    tab = person("Samantha Okafor-Whitlock", :steward).open_tab("/")
    for width in [390, 640, 700, 768, 800, 1024, 1152, 1280] {
      tab.resize(width, 800)
      expect not tab.overflows_horizontally(css(".shell nav"))
      expect not tab.bounding_box("People").overlaps(tab.bounding_box("Your account"))
      expect tab.bounding_box(css(".brand")).height < 40.0
    }
  })
}

test "no screen is wider than a phone" with scenarios, test_tabs {
  set_time_limit(3m)
  play(() => {
    shop = busy_workshop()
    tab = shop.steward.open_tab("/")
    tab.resize(390, 800)
    (filling, done) = ("/sheets/{shop.filling}", "/sheets/{shop.done}")
    for address in [
      "/",
      "/my-pieces",
      "/past",
      "/waiting",
      filling,
      "{filling}/edit",
      done,
      "{done}/cut-list",
    ] {
      tab.visit(address)
      expect not tab.overflows_horizontally(css("html"))
    }
  })
}
