// The first screen, which has a card for each sheet.
import icons { Icon }
import ../../share/measures { size_text }
import ../../src/account
import ../../src/sheets
import ./layout { Shell }

view HomeScreen() at "/" in Shell {
  live cards = await Server.sheets.current()
  live is_steward = await Server.account.is_steward()

  <header>
    <h1>"Sheets"</h1>
    if @is_steward {
      <a class="button primary" href="/new-sheet"><Icon name={icons.plus}/>"Open a sheet"</a>
    }
  </header>
  if @cards.is_empty() {
    <p class="empty">"No sheet is open for orders. When a steward opens one, it will be here."</p>
  }
  for card in @cards {
    <article class="card sheet-card">
      <h3><a href="/sheets/{card.id}">{card.terms.metal}</a></h3>
      <p class="muted">{size_text(card.terms.plate.width, card.terms.plate.height)}</p>
    </article>
  }
}
