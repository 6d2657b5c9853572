// The sheets that have been handed out or canceled.
import locale
import extra/data_table { DataTable, column }
import ../../src/sheets
import ./frame { Shell }
import ./words { StageBadge, money, percent, plate_size }

const columns = [
  column("metal", "Metal", cell_class: "wrap"),
  column("plate.width", "Size"),
  column("opened_at", "Opened"),
  column("claimed", "Claimed"),
  column("price", "Price"),
  column("stage", "Outcome"),
]

view PastScreen() at "/past" in Shell {
  live past = await Server.sheets.past()
  live table = data_table.table(@past, sheet => sheet.id, columns)

  <title>"Past sheets"</title>
  <h1>"Past sheets"</h1>
  <DataTable
    table={@table}
    label="Past sheets"
    empty="A sheet comes here when all its pieces have been collected, or if it's canceled."
  >
    view cell(sheet, field) {
      match field {
        "metal" => <a class="row-link" href="/sheets/{sheet.id}">{sheet.metal}</a>
        "plate.width" => "{plate_size(sheet.plate)}"
        "claimed" => "{percent(sheet.claimed)}"
        "price" => "{money(sheet.price)}"
        "stage" => <StageBadge stage={sheet.stage}/>
        else => "{locale.moment_date(sheet.opened_at)}"
      }
    }
  </DataTable>
}
