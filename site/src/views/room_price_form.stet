// The form that shows a party's prices for a room, night by night, and changes them.
import calls { invalid }
import fields
import locale
import time { Date }
import extra/data_table { column }
import ../desk
import ../rules/charges
import ../rules/letting { Letting, PriceChange }
import ../rules/money { Price }
import ../rules/party { Party }
import ../wording { euros }
import ./form_dialog { FormDialog }

table Choice     | label: Str {
  agree          | "Agree one price for all its nights"
  set_between    | "Set one price for some of its nights"
  return_to_list | "Return to the price list"
}

data Row { night: Date, source: Text, price: Price }

pub Row is fields.Fields

fn rows_for(party: Party, letting: Letting) -> List<Row> {
  charges.nights_in(party, letting.room).map(night => {
    price = letting.price_on(night) else panic("each night that's slept has a price")
    Row { night, source: wording.source(price), price: price.amount() }
  })
}

fn only_price(rows: [Row]) -> Price? {
  first = try rows.first()
  if rows.all(it => it.price == first.price) { first.price } else { none }
}

pub view RoomPriceForm(party: Party, letting: Letting, on.close) {
  live name = desk.book.room_name(letting.room)
  live rows = rows_for(party, letting)
  var choice = Choice.agree
  var price: Price? = only_price(@rows)
  var first_night: Date? = @rows.first()?.night
  var last_night: Date? = @rows.last()?.night

  fn entered_price() -> Price { @price else fail invalid("Enter a price.", field: "price") }

  fn entered_range() -> PriceChange {
    first = @first_night else fail invalid("Enter the first night.", field: "first")
    last = @last_night else fail invalid("Enter the last night.", field: "last")
    if last < first {
      fail invalid("The last night can’t be before the first.", field: "last")
    }

    :set_between(first, last, entered_price())
  }

  fn save() {
    change: PriceChange = match @choice {
      :agree => :agree(entered_price())
      :set_between => entered_range()
      :return_to_list => :return_to_list
    }

    (id, room) = (party.id, letting.room)
    desk.change(book => {
      list = book.price_list()
      book.change_party(id, it => it.change_price(room, change, list))
    }) catch refusal {
      if refusal is :no_such_room { fail invalid("This room is no longer in the price list.") }
      fail invalid("This party has none of those nights in {@name}.", field: "last")
    }
  }

  <FormDialog title="Price of {@name}" replaces={letting} on.save={save()} on.close={on.close()}>
    <p class="muted">
      "This is for the whole room, and changes what this party pays and no other."
    </p>
    <div>
      <NightTable rows={@rows}/>
      <p class="sum">
        <strong>
          "{wording.nights(@rows.size)}, {euros(@rows.sum(it => it.price.units))} in all."
        </strong>
        if letting.agreed is some(agreed) {
          <span>" A night that’s added costs the agreed {euros(agreed.units)}."</span>
        }
      </p>
    </div>
    <fieldset aria-label="What to change">
      for option in Choice.all {
        <label>
          <input
            type="radio"
            name="choice"
            checked={@choice == option}
            on.change={@choice = option}
          />
          {option.label}
        </label>
      }
    </fieldset>
    if @choice == :set_between {
      <div class="fields">
        <label>"First night" <input name="first" type="date" value={edit @first_night}/></label>
        <label>"Last night" <input name="last" type="date" value={edit @last_night}/></label>
      </div>
    }
    if @choice != :return_to_list {
      <label>
        "Price a night (€)" <input name="price" inputmode="decimal" value={edit @price}/>
      </label>
    }
    <p class="muted">
      match @choice {
        :agree => "It also holds for nights that are added later."
        :set_between => "Both nights are included, and the others stay as they are."
        :return_to_list => "Each night gets the price that the list has for it now. The earlier prices are forgotten, agreed or not."
      }
    </p>
  </FormDialog>
}

view NightTable(rows: List<Row>) {
  live columns = [
    column("night", "Night", sortable: false),
    column("source", "Why", sortable: false, cell_class: "wrap"),
    column("price", "Price", sortable: false),
  ]
  live table = data_table.table(rows, row => "{row.night}", @columns, is_paged: false)

  <data_table.Table table={@table} label="Prices" class="night-prices" cards={false}>
    view cell(row, field) {
      match field {
        "night" => "{locale.date(row.night, :short_weekday)} {wording.day(row.night)}"
        "source" => "{row.source}"
        else => "{euros(row.price.units)}"
      }
    }
  </data_table.Table>
}
