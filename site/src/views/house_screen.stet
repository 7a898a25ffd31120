// The screen for the house's own details and its price lists.
import icons { Icon }
import ../desk
import ../name_field { read_name }
import ../rules/book { House, Offer }
import ../rules/ids { OfferId, RoomId }
import ../rules/prices { Room }
import ./backups { Backups }
import ./form_dialog { FormDialog }
import ./layout { Layout }
import ./priced_items { Item, PricedItems }
import ./seasons { Seasons }

fn put_room(item: Item) {
  desk.change(it => it.put_room(Room {
    id: RoomId(item.id),
    name: item.name,
    price: item.price,
    weekend_price: item.weekend_price,
  }))
}

fn put_offer(item: Item) {
  desk.change(it => it.put_offer(Offer {
    id: OfferId(item.id),
    name: item.name,
    price: item.price,
  }))
}

fn remove_room(id: Int) { desk.change(it => it.remove_room(RoomId(id))) }

fn remove_offer(id: Int) {
  desk.change(it => it.offers.retain(offer => offer.id != OfferId(id)))
}

view HouseScreen() at "/house" in Layout {
  var is_editing = false
  live rooms = desk.book.rooms.map(it => Item {
    id: Int(it.id),
    name: it.name,
    price: it.price,
    weekend_price: it.weekend_price,
    can_remove: desk.book.can_remove_room(it.id),
  })

  live offers = desk.book.offers.map(it => Item { id: Int(it.id), name: it.name, price: it.price })

  <title>"The house"</title>
  <header>
    <hgroup>
      <h1>{desk.book.house.name}</h1><p>{desk.book.house.address.replace("\n", ", ")}</p>
    </hgroup>
    <button on.click={@is_editing = true}><Icon name={icons.pencil}/>"Edit letterhead"</button>
  </header>
  if @is_editing { <HouseForm on.close={@is_editing = false}/> }
  <div class="columns">
    <PricedItems
      title="Rooms"
      noun="room"
      note="A party keeps the price at which it took each night, whatever is changed here."
      items={@rooms}
      has_weekends={true}
      on.put={put_room(value)}
      on.remove={remove_room(value)}
    />
    <PricedItems
      title="Usual extras"
      noun="extra"
      note="These are offered when you add an extra to a bill."
      items={@offers}
      on.put={put_offer(value)}
      on.remove={remove_offer(value)}
    />
  </div>
  <Seasons/>
  <Backups/>
}

view HouseForm(on.close) {
  var name: Text = desk.book.house.name
  var address = desk.book.house.address

  fn save() {
    entered = House { name: read_name(@name), address: @address.trim() }
    desk.change(it => it.house = entered)
  }

  <FormDialog title="Letterhead" replaces={desk.book.house} on.save={save()} on.close={on.close()}>
    <label>"Name of the house" <input name="name" autofocus value={edit @name}/></label>
    <label>"Address and other details" <textarea rows="3" value={edit @address}></textarea></label>
  </FormDialog>
}
