// The seasons of the price list.
import fields
import icons { Icon }
import locale
import time { Date }
import extra/data_table { column }
import ../desk
import ../rules/ids { SeasonId }
import ../rules/prices { Season }
import ../wording { euros }
import ./season_form { SeasonForm }

data Row { id: Int, name: Text, first_night: Date, last_night: Date, prices: List<Text> }

pub Row is fields.Fields

fn row_for(season: Season) -> Row {
  priced = desk.book.rooms.filter_map(room => {
    own = try season.prices.get(room.id)
    weekends = own.weekend_price.map(price => ", {euros(price.units)} at weekends") else ""
    some("{room.name} {euros(own.price.units)}{weekends}")
  })

  Row {
    id: Int(season.id),
    name: season.name,
    first_night: season.first_night,
    last_night: season.last_night,
    prices: priced,
  }
}

pub view Seasons() {
  var opened: SeasonId? = none
  live rows = desk.book.seasons.map(season => row_for(season))
  live columns = [
    column("name", "Season", cell_class: "wrap"),
    column("first_night", "From"),
    column("last_night", "To"),
    column("prices", "Prices", sortable: false, cell_class: "wrap"),
  ]
  live table = data_table.table(
    @rows,
    row => "{row.id}",
    @columns,
    default_sort: "first_night",
    is_paged: false,
  )

  <section class="panel roomy">
    <header>
      <h2>"Seasons"</h2>
      <button class="small" on.click={@opened = SeasonId(desk.new_id())}>
        <Icon name={icons.plus}/>"Add season"
      </button>
    </header>
    <p class="muted">
      "Both nights are included. If several seasons price a room on one night, the shortest counts, and in a tie the one that starts later."
    </p>
    if @opened is some(id) {
      <SeasonForm key={id} id={id} on.close={@opened = none}/>
    }
    <data_table.Table
      table={@table}
      label="Seasons"
      empty="There are no seasons, so each room has its own prices all year."
    >
      view cell(row, field) {
        match field {
          "name" => <button
            class="plain editable"
            aria-label="Edit the season {row.name}"
            on.click={@opened = SeasonId(row.id)}
          >
            <strong>{row.name}</strong><Icon name={icons.pencil}/>
          </button>
          "first_night" => "{locale.date(row.first_night)}"
          "last_night" => "{locale.date(row.last_night)}"
          else => <div class="season-prices">
            for at, text in row.prices key at { <div>{text}</div> }
            if row.prices.is_empty() { "None" }
          </div>
        }
      }
    </data_table.Table>
  </section>
}
