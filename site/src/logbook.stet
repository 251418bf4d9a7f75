// The week's trips, as a table.
import fields
import extra/data_table { column }
import ./week { Trip }

data Entry { number: Int, day: Text, size: Int, boats: Text, stranded: Int }
Entry is fields.Fields

pub view Logbook(trips: [Trip]) {
  live entries = List.filled_by(trips.size, i => entry(i + 1, trips[i]))
  live columns = [
    column("number", "Trip", numeric: true),
    column("day", "Day", sortable: false),
    column("size", "Party", numeric: true),
    column("boats", "Boats", sortable: false),
    column("stranded", "Parties stranded", numeric: true),
  ]
  live table = data_table.table(@entries, row => "{row.number}", @columns, is_paged: false)

  <data_table.Table
    table={@table}
    class="logbook"
    label="Logbook"
    cards={false}
    style.max-height="28rem"
  />
}

fn entry(number: Int, trip: Trip) -> Entry {
  Entry {
    number,
    day: trip.day.title,
    size: trip.size,
    boats: "{trip.small} + {trip.large}",
    stranded: trip.stranded,
  }
}
