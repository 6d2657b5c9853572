// The first screen: the sheets that are under way, and a way to find one that has room for a part.
import icons { Icon }
import ../../src/account
import ../../src/sheets
import ./frame { Field, Shell }
import ./sheet_card { SheetCard }
import ./sketch { Sketch }

view HomeScreen() at "/" in Shell {
  live current = await Server.sheets.current()
  live is_steward = await Server.account.is_steward()
  live open = @current.filter(sheet => sheet.stage is :open)
  live in_shop = @current.filter(sheet => sheet.stage is not :open)
  var sketch = Sketch {}

  <header>
    <hgroup>
      <h1>"Open for orders"</h1>
      <p>"Share a sheet, and pay only for the part that you use."</p>
    </hgroup>
    if @is_steward {
      <a class="button primary" href="/new-sheet"><Icon name={icons.plus}/>"Open a sheet"</a>
    }
  </header>
  if @open.is_empty() {
    <p class="empty">"No sheet is open for orders. When a steward opens one, it will be here."</p>
  } else {
    <Finder sketch={edit @sketch}/>
    <div class="sheet-cards">
      for sheet in @open { <SheetCard sheet={sheet} sketch={@sketch}/> }
    </div>
  }
  if not @in_shop.is_empty() {
    <section class="stack in-shop">
      <h2>"Being cut and handed out"</h2>
      <div class="sheet-cards">
        for sheet in @in_shop { <SheetCard sheet={sheet} sketch={Sketch {}}/> }
      </div>
    </section>
  }
}

view Finder(edit sketch: Sketch) {
  <div class="finder" role="search" aria-label="Find room for a part">
    <strong><Icon name={icons.ruler}/>"Is there room for my part?"</strong>
    <Field label="Width (mm)" inputmode="decimal" value={edit @sketch.width}/>
    <Field label="Height (mm)" inputmode="decimal" value={edit @sketch.height}/>
    <label><input type="checkbox" checked={edit @sketch.may_turn}/>"It may be turned"</label>
  </div>
}
