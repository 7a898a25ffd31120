// The foot of a bill, which is the same on the board and on paper.
import ../rules/bills { Statement }
import ../wording { euros }

pub view Totals(statement: Statement) {
  live balance = statement.balance()

  <dl class="totals">
    <div><dt>"Rooms and extras"</dt><dd>{euros(statement.total() - statement.tax())}</dd></div>
    <div><dt>"Visitor tax"</dt><dd>{euros(statement.tax())}</dd></div>
    <div class="total"><dt>"Total"</dt><dd>{euros(statement.total())}</dd></div>
    if statement.bill.paid > 0 {
      <div><dt>"Paid"</dt><dd>{euros(statement.bill.paid.units)}</dd></div>
      <div class="balance" class.warning={@balance != 0}>
        <dt>
          if @balance < 0 { "To refund" } else { "Left to pay" }
        </dt>
        <dd>{euros(@balance.abs())}</dd>
      </div>
    }
  </dl>
}
