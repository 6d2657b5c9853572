// What a steward takes to the machine: each piece by row, with where it is and whose it is.
// Members can read it too, which is how to find a tiny piece without a pointer.
import browser
import fields
import icons { Icon }
import extra/data_table { column }
import ../../share/geometry { Rect }
import ../../share/measures { mm_text }
import ../../share/rows { rows_of }
import ../../src/owners { Owner }
import ../../src/sheets { ShownSheet }
import ./drawing { Drawing, RowLines, Shape, is_tiny }
import ./dxf
import ./frame { Shell }
import ./owner_names { email_of }
import ./shown_sheet { is_turned, places_on }
import ./words { PartName, plate_size, rect_size }

// `mark` is the row and the position in it, as in "2.3", for writing on the piece.
data Cut {
  key mark: Text,
  owner: Text,
  email: Text?,
  label: Text,
  note: Text,
  place: Rect,
  is_turned: Bool,
}

Cut is fields.Fields

fn cuts_on(sheet: ShownSheet, owners: [Owner]) -> List<Cut> {
  var pieces = List<Cut>()
  for order in sheet.orders {
    email = email_of(owners, order.owner_id)
    for place in order.places {
      pieces.push(Cut {
        mark: "",
        owner: order.owner,
        email,
        label: order.label,
        note: order.note,
        place,
        is_turned: is_turned(order, place),
      })
    }
  }

  pieces.sort_by(cut => (cut.place.top, cut.place.left))
  var cuts = List<Cut>()
  for row_index, row in rows_of(places_on(sheet), sheet.terms.plate.gap) {
    for i, cut in pieces.filter(piece => row.holds(piece.place)) {
      cuts.push(Cut { ..cut, mark: "{row_index + 1}.{i + 1}" })
    }
  }

  cuts
}

const columns = [
  column("mark", "Mark", sortable: false),
  column("owner", "Member", cell_class: "wrap"),
  column("label", "Part", cell_class: "wrap"),
  column("size", "Size as it lies", numeric: true, has_data: false),
  column("place.left", "From left"),
  column("place.top", "From top"),
]

view CutListScreen(id: Text) at "/sheets/{id}/cut-list" in Shell {
  live sheet = await Server.sheets.one(id)
  live owners = await Server.owners.on_sheet(id)
  live plate = @sheet.terms.plate
  live cuts = cuts_on(@sheet, @owners)

  <title>"Cut list: {@sheet.terms.metal}"</title>
  <header>
    <hgroup>
      <h1>
        "Cut list: " <a href="/sheets/{id}">{@sheet.terms.metal}</a>
        if @sheet.layout is some(number) { " · " <span class="layout">"Layout {number}"</span> }
      </h1>
      <p>
        "{plate_size(@plate)} · {mm_text(@plate.gap)} mm cutting gap · "
        {@cuts.size.with_noun("piece", "pieces")}
      </p>
    </hgroup>
    if @sheet.layout is some(number) { <TakeAway sheet={@sheet} number={number}/> }
  </header>
  if @sheet.stage is :open | :canceled {
    <p class="alert warning">
      "Don't cut from this list. This sheet {@sheet.stage.description()}."
    </p>
  }
  <Drawing class="cut-drawing" plate={@plate} role="img" aria-label="The pieces, by their marks">
    <RowLines plate={@plate} places={places_on(@sheet)}/>
    for cut in @cuts.sorted_by(it => is_tiny(@plate, it.place)) {
      <Shape class="piece" plate={@plate} place={cut.place} name={cut.mark}/>
    }
  </Drawing>
  <CutTable cuts={@cuts}/>
}

view TakeAway(sheet: ShownSheet, number: Int) {
  fn download() {
    text = dxf.outlines(sheet.terms.plate, places_on(sheet))
    Files.download(File([text], "{sheet.terms.metal} layout {number}.dxf"))
  }

  <div class="row screen-only">
    <button on.click={Window.print()}><Icon name={icons.printer}/>"Print"</button>
    <button class="primary" on.click={download()}>
      <Icon name={icons.download}/>"Download DXF"
    </button>
  </div>
}

view CutTable(cuts: List<Cut>) {
  live table = data_table.table(cuts, cut => cut.mark, columns, is_paged: false)

  <data_table.Table table={@table} label="Pieces to cut" empty="This sheet has no pieces.">
    // The table's own body draws only the rows that are in view, and Print would get just those.
    view body() {
      for index, row in @table.page key row.id {
        <data_table.TableRow table={@table} index={index} row={row}>
          view cell(cut, field) {
            match field {
              "owner" => {
                "{cut.owner}"
                if cut.email is some(email) { <small class="aside">{email}</small> }
              }
              "label" => <PartName label={cut.label} note={cut.note}/>
              "size" => {
                "{rect_size(cut.place)}"
                if cut.is_turned { <small class="aside">"Turned"</small> }
              }
              "place.left" => "{mm_text(cut.place.left)} mm"
              "place.top" => "{mm_text(cut.place.top)} mm"
              else => "{@table.cell_text(cut, field)}"
            }
          }
        </data_table.TableRow>
      }
    }
  </data_table.Table>
}
