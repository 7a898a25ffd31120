// A month's summary as it's printed.
import time { YearMonth }
import ../desk
import ../rules/sample { made_up_names }
import ../rules/summary { Entry, Visit }
import ../wording { euros }
import ./paper { Paper }
import ./tax_table { MissingRates }

pub view PrintedSummary(month: YearMonth, entries: [Entry]) {
  live visits = summary.visits(entries)
  live ahead = entries.count(entry => entry.night.date >= desk.today)
  live made_up = summary.made_up_among(desk.book, entries, made_up_names(desk.today))

  <Paper title="Visitor tax" subtitle={wording.month_name(month)}>
    <dl class="figures spread">
      <div><dt>"Guests"</dt><dd>"{@visits.size}"</dd></div>
      <div><dt>"Guest nights"</dt><dd>"{entries.size}"</dd></div>
      <div><dt>"Taxed nights"</dt><dd>"{summary.taxed_nights(entries)}"</dd></div>
      <div><dt>"To hand over"</dt><dd>{euros(summary.total(entries))}</dd></div>
    </dl>
    if not @made_up.is_empty() {
      <p class="alert danger">
        "This includes {wording.nights(@made_up.size)} of made-up guests from the sample, "
        "with {euros(summary.total(@made_up))} of tax."
      </p>
    }
    <MissingRates count={entries.count(entry => entry.night.reason is :no_rate)}/>
    if @ahead > 0 {
      <p class="alert warning">
        "This isn’t final. It includes {wording.nights(@ahead)} still to come."
      </p>
    }
    if entries.is_empty() {
      <p class="empty">"Nobody has a night in {wording.month_name(month)}."</p>
    } else {
      <ByReason entries={entries}/>
      <ByGuest visits={@visits}/>
    }
  </Paper>
}

view ByReason(entries: [Entry]) {
  <div>
    <h3>"By rate and exemption"</h3>
    <table aria-label="By reason">
      <thead>
        <tr>
          <th>"Reason"</th>
          <th class="number">"Nights"</th>
          <th class="number">"Rate"</th>
          <th class="number">"Tax"</th>
        </tr>
      </thead>
      <tbody>
        for at, category in summary.categories(entries) key at {
          <tr>
            <td>{wording.reason(category.reason)}</td>
            <td class="number">"{category.nights}"</td>
            <td class="number">{euros(category.nightly)}</td>
            <td class="number">{euros(category.tax)}</td>
          </tr>
        }
      </tbody>
    </table>
  </div>
}

view ByGuest(visits: [Visit]) {
  <div>
    <h3>"By guest"</h3>
    <table aria-label="By guest">
      <thead>
        <tr>
          <th>"Guest"</th><th>"Nights of"</th>
          <th class="number">"Nights"</th>
          <th class="number">"Taxed"</th>
          <th class="number">"Tax"</th>
        </tr>
      </thead>
      <tbody>
        for at, visit in visits key at {
          <tr>
            <td><a href="/parties/{Int(visit.first.party)}">{visit.first.name}</a></td>
            <td>{wording.days(visit.first.night.date, visit.last.night.date)}</td>
            <td class="number">"{visit.nights}"</td>
            <td class="number">"{visit.taxed_nights}"</td>
            <td class="number">{euros(visit.tax)}</td>
          </tr>
        }
      </tbody>
    </table>
  </div>
}
