// The form for an extra.
import calls { invalid }
import ../desk
import ../name_field { read_name }
import ../rules/ids { ExtraId, GuestId }
import ../rules/money { Price }
import ../rules/party { Extra, Party, Quantity }
import ./form_dialog { FormDialog }

pub view ExtraForm(party: Party, extra: Extra?, on.close) {
  var id = extra?.id else ExtraId(desk.new_id())
  var name: Text = extra?.name else ""
  var quantity: Quantity? = extra?.quantity else 1
  var price: Price? = extra?.price
  var buyer: Int? = party.guests.first_where(it => it.id == extra?.guest).map(it => Int(it.id))

  fn save() {
    entered = Extra {
      id: @id,
      name: read_name(@name),
      quantity: @quantity else fail invalid("Enter a quantity.", field: "quantity"),
      price: @price else fail invalid("Enter a price.", field: "price"),
      guest: @buyer.map(number => GuestId(number)),
    }

    desk.change_party(party.id, it => it.put_extra(entered))
  }

  <FormDialog
    title={if extra is none { "Add an extra" } else { "Edit extra" }}
    replaces={extra}
    on.save={save()}
    on.close={on.close()}
  >
    if extra is none and not desk.book.offers.is_empty() {
      <div class="row" role="group" aria-label="From the price list">
        for offer in desk.book.offers {
          <button
            type="button"
            class="small"
            on.click={
              @name = offer.name
              @price = offer.price
            }
          >
            {offer.name}
          </button>
        }
      </div>
    }
    <div class="fields">
      <label class="long">
        "Name" <input name="name" autofocus autocomplete="off" value={edit @name}/>
      </label>
      <label class="short">
        "Quantity" <input name="quantity" inputmode="numeric" value={edit @quantity}/>
      </label>
      <label class="short">
        "Each (€)" <input name="price" inputmode="decimal" value={edit @price}/>
      </label>
    </div>
    <label>
      "For"
      <select value={edit @buyer}>
        <option value="">"The whole party"</option>
        for guest in party.guests { <option value="{Int(guest.id)}">{guest.name}</option> }
      </select>
    </label>
  </FormDialog>
}
