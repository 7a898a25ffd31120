// The page starts here. Each screen that's imported gives its own address.
import calls { CallError }
import site
import ./views/front_desk
import ./views/house_screen
import ./views/layout { Layout }
import ./views/party_screen
import ./views/printed_bills
import ./views/summary_screen
import ./views/tax_table

const config = site.Config { language: "en-GB" }

view NotFound(error: CallError) at else in Layout {
  <title>"Not found"</title>
  <div class="empty">
    <h1>{error.message}</h1>
    <a href="/">"Back to the front desk"</a>
  </div>
}
