// The form that renames a party, or removes it.
import router
import ../desk
import ../guest_entry { read_name }
import ../rules/party { Party }
import ./form_dialog { FormDialog }

pub view PartyForm(party: Party, on.close) {
  var name: Text = party.name

  fn save() {
    entered = read_name(@name)
    desk.change_party(party.id, it => it.rename(entered))
  }

  fn remove() {
    id = party.id
    desk.change(book => book.remove_party(id))
    desk.offer_undo("“{party.name}” was removed, with its bills and its tax.")
    router.replace("/")
  }

  <FormDialog title="Edit party" replaces={party.name} on.save={save()} on.close={on.close()}>
    <label>
      "Party’s name" <input name="name" autofocus autocomplete="off" value={edit @name}/>
    </label>
    view other_action() {
      <button type="button" class="ghost danger" on.click={remove()}>"Remove party"</button>
    }
  </FormDialog>
}
