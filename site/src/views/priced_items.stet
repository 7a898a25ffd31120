// A list of names and prices to edit, which serves for the rooms and for the usual extras.
import calls { invalid }
import icons { Icon }
import ../desk
import ../name_field { read_name }
import ../rules/guest { Name }
import ../rules/money { Price }
import ../wording { euros }
import ./form_dialog { FormDialog }

pub data Item {
  key id: Int,
  name: Name,
  price: Price,
  weekend_price: Price? = none,
  can_remove: Bool = true,
}

pub view PricedItems(
  title: Str,
  noun: Str,
  note: Str,
  items: [Item],
  has_weekends: Bool = false,
  on.put: Item,
  on.remove: Int,
) {
  var opened: Int? = none

  <section class="panel roomy" aria-label={title}>
    <header>
      <h2>{title}</h2>
      <button class="small" on.click={@opened = desk.new_id()}>
        <Icon name={icons.plus}/>"Add {noun}"
      </button>
    </header>
    <p class="muted">{note}</p>
    <ul class="list">
      for item in items {
        <li>
          <div>
            <button
              class="plain editable"
              aria-label="Edit {item.name}"
              on.click={@opened = item.id}
            >
              {item.name}<Icon name={icons.pencil}/>
            </button>
            if item.weekend_price is some(price) {
              <small>"{euros(price.units)} at weekends"</small>
            }
          </div>
          <span class="number">{euros(item.price.units)}</span>
        </li>
      }
    </ul>
    if items.is_empty() { <p class="empty">"There are none yet."</p> }
    if @opened is some(id) {
      <ItemForm
        key={id}
        id={id}
        noun={noun}
        items={items}
        has_weekends={has_weekends}
        on.put={on.put(value)}
        on.remove={on.remove(id)}
        on.close={@opened = none}
      />
    }
  </section>
}

view ItemForm(
  id: Int,
  noun: Str,
  items: [Item],
  has_weekends: Bool,
  on.put: Item,
  on.remove,
  on.close,
) {
  live item: Item? = items.first_where(it => it.id == id)
  var name: Text = @item?.name else ""
  var price: Price? = @item?.price
  var weekend_price: Price? = @item?.weekend_price

  fn save() {
    entered = Item {
      id,
      name: read_name(@name),
      price: @price else fail invalid("Enter a price.", field: "price"),
      weekend_price: @weekend_price,
    }

    if items.any(it => it.id != id and it.name == entered.name) {
      fail invalid("Another {noun} has that name.", field: "name")
    }

    on.put(entered)
  }

  fn remove(removed: Item) {
    on.remove()
    desk.offer_undo("{removed.name} was removed.")
    on.close()
  }

  <FormDialog
    title={if @item is none { "New {noun}" } else { "Edit {noun}" }}
    replaces={@item.map(it => (it.name, it.price, it.weekend_price))}
    on.save={save()}
    on.close={on.close()}
  >
    <div class="fields">
      <label class="long">
        "Name" <input name="name" autofocus autocomplete="off" value={edit @name}/>
      </label>
      <label>"Price (€)" <input name="price" inputmode="decimal" value={edit @price}/></label>
    </div>
    if has_weekends {
      <label>
        "Weekend price (€)"
        <input
          inputmode="decimal"
          placeholder="Only if Friday and Saturday nights differ"
          value={edit @weekend_price}
        />
      </label>
    }
    view other_action() {
      if @item is some(saved) {
        if saved.can_remove {
          <button type="button" class="ghost danger" on.click={remove(saved)}>
            "Remove {noun}"
          </button>
        } else {
          <small class="muted">"It’s been used, or it’s the only one, so it stays."</small>
        }
      }
    }
  </FormDialog>
}
