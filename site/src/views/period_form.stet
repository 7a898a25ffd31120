// The form for one period of the tax table.
import calls { invalid }
import icons { Icon }
import time { Date }
import ../desk
import ../name_field { read_name }
import ../rules/ids { PeriodId }
import ../rules/money { Percent, Price }
import ../rules/tariff { Age, NightLimit, Period, Reduction }
import ./form_dialog { FormDialog }

data ReductionEntry {
  key id: Int,
  youngest: Age? = none,
  oldest: Age? = none,
  percent_off: Percent? = none,
}

fn ReductionEntry.of(it: Reduction) -> ReductionEntry {
  ReductionEntry {
    id: desk.new_id(),
    youngest: it.youngest,
    oldest: it.oldest,
    percent_off: it.percent_off,
  }
}

fn ReductionEntry.to_reduction(self) -> Reduction {
  (some(youngest), some(oldest), some(percent_off)) =
    (@youngest, @oldest, @percent_off) else fail invalid("Fill in each reduction, or remove it.")
  if youngest > oldest {
    fail invalid("A reduction’s first age can’t be above its last.")
  }

  Reduction { youngest, oldest, percent_off }
}

// A new period starts as a copy of the latest, since it's usually just the rate that changes.
fn model_for(period: Period?) -> Period? {
  period else desk.book.tariff.periods.max_by(it => it.starts)
}

pub view PeriodForm(id: PeriodId, on.close) {
  live period: Period? = desk.book.tariff.periods.first_where(it => it.id == id)
  var name = @period?.name else ""
  var starts: Date? = @period?.starts
  var rate: Price? = model_for(@period)?.rate
  var night_limit: NightLimit? = model_for(@period)?.night_limit
  var reductions = (model_for(@period)?.reductions else []).map(it => ReductionEntry.of(it))

  fn save() {
    entered = Period {
      id,
      name: read_name(@name),
      starts: @starts else fail invalid("Enter its first night.", field: "starts"),
      rate: @rate else fail invalid("Enter a rate.", field: "rate"),
      night_limit: @night_limit else fail invalid("Enter a number of nights.", field: "limit"),
      reductions: @reductions.map(it => it.to_reduction()).sorted_by(it => it.youngest),
    }

    desk.change(book => book.tariff.put(entered)) catch _ {
      fail invalid("Another period starts on that day.", field: "starts")
    }
  }

  fn remove(removed: Period) {
    desk.change(book => book.tariff.remove(removed.id))
    desk.offer_undo("{removed.name} was removed.")
    on.close()
  }

  <FormDialog
    title={if @period is none { "Add a period" } else { "Edit period" }}
    replaces={@period}
    on.save={save()}
    on.close={on.close()}
  >
    <div class="fields">
      <label>"Name" <input name="name" autofocus autocomplete="off" value={edit @name}/></label>
      <label>"First night" <input name="starts" type="date" value={edit @starts}/></label>
    </div>
    <div class="fields">
      <label>"Rate a night (€)" <input name="rate" inputmode="decimal" value={edit @rate}/></label>
      <label>
        "Most nights taxed in a stay"
        <input name="limit" inputmode="numeric" value={edit @night_limit}/>
      </label>
    </div>
    <ReductionFields entries={edit @reductions}/>
    view other_action() {
      if @period is some(saved) {
        <button type="button" class="ghost danger" on.click={remove(saved)}>"Remove period"</button>
      }
    }
  </FormDialog>
}

view ReductionFields(edit entries: List<ReductionEntry>) {
  <hgroup>
    <h3>"Age reductions"</h3><p>"Both ages are included, and 100% off means exempt."</p>
  </hgroup>
  for at, entry in @entries {
    <div class="fields" role="group" aria-label="Reduction {at + 1}">
      <label class="short">
        "From age" <input inputmode="numeric" value={edit @entries[at].youngest}/>
      </label>
      <label class="short">
        "To age" <input inputmode="numeric" value={edit @entries[at].oldest}/>
      </label>
      <label class="short">
        "% off" <input inputmode="numeric" value={edit @entries[at].percent_off}/>
      </label>
      <button
        type="button"
        class="ghost icon"
        aria-label="Remove reduction {at + 1}"
        on.click={@entries.retain(it => it.id != entry.id)}
      >
        <Icon name={icons.x}/>
      </button>
    </div>
  }
  <div>
    <button
      type="button"
      class="small"
      on.click={@entries.push(ReductionEntry { id: desk.new_id() })}
    >
      <Icon name={icons.plus}/>"Add a reduction"
    </button>
  </div>
}
