// The form for one season of the price list.
import calls { invalid }
import time { Date }
import ../desk
import ../name_field { read_name }
import ../rules/book { DatesTaken }
import ../rules/ids { RoomId, SeasonId }
import ../rules/money { Price }
import ../rules/prices { Room, Season, SeasonPrice }
import ./form_dialog { FormDialog }

data PriceEntry { key room: RoomId, name: Text, price: Price?, weekend_price: Price? }

fn PriceEntry.of(room: Room, season: Season?) -> PriceEntry {
  own = season?.prices.get(room.id)
  PriceEntry {
    room: room.id,
    name: room.name,
    price: own?.price,
    weekend_price: own?.weekend_price,
  }
}

fn read_prices(entries: [PriceEntry]) -> Map<RoomId, SeasonPrice> {
  var found = Map<RoomId, SeasonPrice>()
  for entry in entries {
    if entry.price is some(price) {
      found[entry.room] = SeasonPrice { price, weekend_price: entry.weekend_price }
    } else if entry.weekend_price is not none {
      fail invalid("{entry.name} has only a weekend price. Give it one for the other nights too.")
    }
  }

  found
}

pub view SeasonForm(id: SeasonId, on.close) {
  live season: Season? = desk.book.seasons.first_where(it => it.id == id)
  var name: Text = @season?.name else ""
  var first_night: Date? = @season?.first_night
  var last_night: Date? = @season?.last_night
  var entries = desk.book.rooms.map(room => PriceEntry.of(room, @season))

  fn save() {
    title = read_name(@name)
    first = @first_night else fail invalid("Enter its first night.", field: "first")
    last = @last_night else fail invalid("Enter its last night.", field: "last")
    if last < first {
      fail invalid("A season can’t end before it starts.", field: "last")
    }

    entered = Season {
      id,
      name: title,
      first_night: first,
      last_night: last,
      prices: read_prices(@entries),
    }

    desk.change(book => book.put_season(entered)) catch DatesTaken(taken) {
      fail invalid("“{taken.season}” already has exactly these dates.", field: "last")
    }
  }

  fn remove(removed: Season) {
    desk.change(book => book.remove_season(removed.id))
    desk.offer_undo("{removed.name} was removed.")
    on.close()
  }

  <FormDialog
    title={if @season is none { "New season" } else { "Edit season" }}
    replaces={@season}
    on.save={save()}
    on.close={on.close()}
  >
    <label>"Name" <input name="name" autofocus autocomplete="off" value={edit @name}/></label>
    <div class="fields">
      <label>"First night" <input name="first" type="date" value={edit @first_night}/></label>
      <label>"Last night" <input name="last" type="date" value={edit @last_night}/></label>
    </div>
    <hgroup>
      <h3>"Prices"</h3>
      <p>
        "Leave a room blank if this season doesn’t change it. With no weekend price, its price holds on Friday and Saturday nights too."
      </p>
    </hgroup>
    for at, entry in @entries {
      <div class="fields pair">
        <label>
          "{entry.name} (€)" <input inputmode="decimal" value={edit @entries[at].price}/>
        </label>
        <label>
          "{entry.name} at weekends (€)"
          <input inputmode="decimal" value={edit @entries[at].weekend_price}/>
        </label>
      </div>
    }
    view other_action() {
      if @season is some(saved) {
        <button type="button" class="ghost danger" on.click={remove(saved)}>"Remove season"</button>
      }
    }
  </FormDialog>
}
