// The form that adds a bill, or changes who it's for and what they've paid.
import ../desk
import ../name_field { read_name }
import ../rules/ids { BillId }
import ../rules/party { Bill, Party, Payment }
import ./form_dialog { FormDialog }

pub view BillForm(party: Party, bill: Bill?, on.close) {
  var id = bill?.id else BillId(desk.new_id())
  var payer: Text = bill?.payer else ""
  var address = bill?.address else ""
  var paid: Payment? = bill?.paid

  fn save() {
    entered = Bill {
      id: @id,
      payer: read_name(@payer),
      address: @address.trim(),
      paid: @paid else 0,
    }

    desk.change_party(party.id, it => it.put_bill(entered))
  }

  fn remove(removed: Bill) {
    desk.change_party(party.id, it => it.remove_bill(removed.id))
    desk.offer_undo("The bill for {removed.payer} was removed, and its charges went to the others.")
    on.close()
  }

  <FormDialog
    title={if bill is none { "Add a bill" } else { "Edit bill" }}
    replaces={bill}
    on.save={save()}
    on.close={on.close()}
  >
    <label>
      "Payer"
      <input
        name="name"
        autofocus
        autocomplete="off"
        placeholder="A guest, a company or anyone else"
        value={edit @payer}
      />
    </label>
    <label>
      "Address or tax code to print" <textarea rows="2" value={edit @address}></textarea>
    </label>
    <label>
      "Paid so far (€)" <input inputmode="decimal" placeholder="0.00" value={edit @paid}/>
    </label>
    view other_action() {
      if bill is some(saved) and party.bills.size > 1 {
        if saved.paid > 0 {
          <small class="muted">"A bill with a payment can’t be removed."</small>
        } else {
          <button type="button" class="ghost danger" on.click={remove(saved)}>"Remove bill"</button>
        }
      }
    }
  </FormDialog>
}
