// The party's bills side by side, with charges that can be dragged from one to another.
import icons { Icon }
import extra/sortable
import ../bill_lines { Line, lines_for }
import ../desk
import ../rules/bills { Statement }
import ../rules/ids { BillId, ChargeId }
import ../rules/money { Euros }
import ../rules/party { Bill, Party }
import ../wording { euros }
import ./bill_form { BillForm }
import ./charge_card { ChargeCard }
import ./extra_form { ExtraForm }
import ./room_price_form { RoomPriceForm }
import ./totals { Totals }

type Form = new_extra | charge(ChargeId) | new_bill | bill(BillId)

pub view BillBoard(party: Party) {
  var open_form: Form? = none
  live statements = bills.statements_of(desk.book.tariff, party)
  live lists = @statements.map(it => lines_for(desk.book, party, it.charges))
  live board = sortable.board(@lists, line => line.id, line => line.title, on.move: drop(value))

  fn drop(move: sortable.Move<ChargeId>) {
    bill = @statements[move.to.list].bill.id
    var order = @lists.flatten().map(line => line.id)
    move.apply(edit order, id => id)
    desk.change_party(party.id, it => {
      if move.to.list != move.from.list { it.move_charge(move.id, bill) }
      it.order = order
    })
  }

  <section>
    <header>
      <p class="muted">"Drag a charge onto the bill of whoever is paying for it."</p>
      <button on.click={@open_form = :new_extra}><Icon name={icons.wine}/>"Add extra"</button>
      <button on.click={@open_form = :new_bill}><Icon name={icons.plus}/>"Add bill"</button>
      <a class="button primary" href="/parties/{Int(party.id)}/print">
        <Icon name={icons.printer}/>"Print bills"
      </a>
    </header>
    if @open_form is some(which) {
      <OpenForm party={party} which={which} on.close={@open_form = none}/>
    }
    <div class="bills">
      for at, statement in @statements key statement.bill.id {
        <article class="bill" aria-label="Bill for {statement.bill.payer}">
          <header>
            <h2>
              <button
                class="plain editable"
                aria-label="Edit the bill for {statement.bill.payer}"
                on.click={@open_form = :bill(statement.bill.id)}
              >
                {statement.bill.payer}<Icon name={icons.pencil}/>
              </button>
            </h2>
            <Settle party={party} statement={statement}/>
          </header>
          <sortable.Column
            class="charges"
            class.is-empty={@board.rows(at).is_empty()}
            board={@board}
            index={at}
            label="Charges for {statement.bill.payer}"
          >
            view row(line) {
              <ChargeCard
                party={party}
                line={line}
                bill={statement.bill.id}
                on.open={@open_form = :charge(line.id)}
              />
            }
          </sortable.Column>
          <Totals statement={statement}/>
        </article>
      }
    </div>
  </section>
}

view OpenForm(party: Party, which: Form, on.close) {
  match which {
    :new_bill => <BillForm key={party.id} party={party} bill={none} on.close={on.close()}/>
    :bill(id) => <BillForm key={id} party={party} bill={party.bill(id)} on.close={on.close()}/>
    :new_extra => <ExtraForm key={party.id} party={party} extra={none} on.close={on.close()}/>
    :charge(:extra(id)) => <ExtraForm
      key={id}
      party={party}
      extra={party.extra(id)}
      on.close={on.close()}
    />
    :charge(id) => if id.for_room() is some(room) and party.letting(room) is some(letting) {
      <RoomPriceForm key={room} party={party} letting={letting} on.close={on.close()}/>
    }
  }
}

// The amount is what's recorded, so a later change shows as more to pay or as a refund.
view Settle(party: Party, statement: Statement) {
  live label = if statement.balance() > 0 { "Mark as paid" } else { "Mark as refunded" }

  fn settle() {
    settled = Bill { ..statement.bill, paid: Euros.units(statement.total()) }
    desk.change_party(party.id, it => it.put_bill(settled))
  }

  if statement.balance() != 0 {
    <button class="small" aria-label="{@label}: {statement.bill.payer}" on.click={settle()}>
      {@label}
    </button>
  } else if statement.total() > 0 {
    <span class="stamp">"Paid"</span>
  }
}
