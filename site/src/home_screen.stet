// The first screen, which has a card for each sheet.
import ../../share/measures { size_text }
import ../../src/sheets
import ./layout { Shell }

view HomeScreen() at "/" in Shell {
  live cards = await Server.sheets.current()

  <h1>"Sheets"</h1>
  if @cards.is_empty() {
    <p class="empty">"No sheet is open for orders. When a steward opens one, it will be here."</p>
  }
  for card in @cards {
    <article class="card sheet-card">
      <h3><a href="/sheets/{card.id}">{card.terms.metal}</a></h3>
      <p class="muted">{size_text(card.terms.plate.width, card.terms.plate.height)}</p>
    </article>
  }
}
