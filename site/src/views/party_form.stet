// The form that renames a party, or removes it.
import calls { invalid }
import router
import ../desk
import ../name_field { read_name }
import ../rules/party { Party }
import ./form_dialog { FormDialog }

const why_it_stays = "A party with a payment on any of its bills can’t be removed."

pub view PartyForm(party: Party, on.close) {
  var name: Text = party.name

  fn save() {
    entered = read_name(@name)
    desk.change_party(party.id, it => it.rename(entered))
  }

  fn remove() {
    id = party.id

    // Another tab may have just taken a payment.
    desk.change(book => book.remove_party(id)) catch _ { fail invalid(why_it_stays) }
    desk.offer_undo("“{party.name}” was removed, with its bills and its tax.")
    router.replace("/")
  }

  <FormDialog title="Edit party" replaces={party.name} on.save={save()} on.close={on.close()}>
    <label>
      "Party’s name" <input name="name" autofocus autocomplete="off" value={edit @name}/>
    </label>
    view other_action() {
      if party.has_payment() {
        <small class="muted">{why_it_stays}</small>
      } else {
        <button type="button" class="ghost danger" on.click={remove()}>"Remove party"</button>
      }
    }
  </FormDialog>
}
