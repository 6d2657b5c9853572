// What a visitor sees: a word about the app, beside the form to sign in.
import ../../share/geometry { Blank, Plate, Rect }
import ../../share/placing { Wanted, find_places }
import ../../share/spaces { largest_spaces }
import ./drawing { Drawing, Shape }
import ./sign_in { SignInForm }

const plate = Plate { width: 900, height: 500, gap: 6 }

// A made-up sheet, since a visitor may not see the real ones.
const parts: List<(Text, Blank)> = [
  ("Amp chassis", Blank { width: 340, height: 240, may_turn: false }),
  ("Lamp base", Blank { width: 240, height: 240, may_turn: false }),
  ("Drip tray", Blank { width: 308, height: 130, may_turn: false }),
  ("Shelf", Blank { width: 520, height: 254, may_turn: false }),
]

fn example_places() -> List<Rect> {
  var taken = List<Rect>()
  for part in parts {
    taken.append(find_places(plate, taken, Wanted { blank: part.1 }))
  }

  taken
}

const places = example_places()
const spaces_left = largest_spaces(plate, places, 2)

pub view Welcome() {
  <main class="welcome">
    <div class="stack">
      <h1>"Room on the Steel Sheet"</h1>
      <p class="muted">
        "You need a bracket, not a whole sheet. Order just the rectangle that you want from the makerspace's next one, and pay for your share."
      </p>
      <Drawing
        plate={plate}
        role="img"
        aria-label="A sheet with four parts on it, and room for two more"
      >
        for i, place in places key i {
          <Shape class="piece" class.mine={i == 1} plate={plate} place={place} name={parts[i].0}/>
        }
        for i, space in spaces_left key i {
          <Shape class="space" plate={plate} place={space} name="Room for yours"/>
        }
      </Drawing>
    </div>
    <SignInForm/>
  </main>
}
