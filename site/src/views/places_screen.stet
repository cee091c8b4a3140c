// Every place in one table, to search or to look over.
import fields
import extra/data_table
import ../rules/place { Place }
import ../state/desk
import ../state/screens
import ../text/wylie { to_wylie }
import ./parts { Lost, Reading, Sigla }

// `readings` is only for the search, and has both scripts so that either finds a place.
data Row { number: Int, readings: Text, verdict: Text, remark: Text }

Row is fields.Fields

const columns = [
  data_table.column("number", "Place"),
  data_table.column("readings", "Readings", sortable: false),
  data_table.column("verdict", "Verdict", filter: true),
  data_table.column("remark", "Remark", sortable: false, cell_class: "long"),
]

pub view PlacesScreen() {
  live rows =
    List.filled_by(desk.work.places.size, index => row_for(index, desk.work.places[index]))
  live table = data_table.table(@rows, row => "{row.number}", columns)

  <div class="leaf tabular">
    <data_table.DataTable table={@table} label="Places" empty="The copies don't differ anywhere.">
      view cell(row, field) {
        match field {
          "number" => <button
            class="link"
            aria-label="Go to place {row.number}"
            on.click={screens.show_place(row.number - 1)}
          >
            "{row.number}"
          </button>
          "readings" => if desk.work.places.get(row.number - 1) is some(place) {
            <AllReadings place={place}/>
          }
          "remark" => <span class="remark">{row.remark}</span>
          else => "{row.verdict}"
        }
      }
    </data_table.DataTable>
  </div>
}

view AllReadings(place: Place) {
  <span class="all-readings">
    for reading in place.distinct_readings() {
      <span data-standing={place.standing(reading).name}>
        <span class="reading"><Reading place={place} reading={reading}/></span>
        " "
        <Sigla witnesses={desk.work.witnesses} chosen={place.holders(reading)}/>
      </span>
    }
    <Lost witnesses={desk.work.witnesses} place={place}/>
  </span>
}

fn row_for(index: Int, place: Place) -> Row {
  readings = place.distinct_readings().join(" ")
  Row {
    number: index + 1,
    readings: "{readings} {to_wylie(readings)}",
    verdict: place.state().label,
    remark: place.remark,
  }
}
