// One night as a Gothic window, which is lit as far as the night is taxed.
import icons { Icon }
import ../rules/guest { Guest }
import ../rules/tax { Night }
import ../wording { euros }

table Light | label: Str {
  lit       | "Full rate"
  half_lit  | "Reduced"
  shuttered | "Exempt"
  unlit     | "Past the limit"
  missing   | "No rate"
}

fn light_for(night: Night) -> Light {
  match night.reason {
    :full_rate => :lit
    :by_age(reduction) if reduction.percent_off < 100 => :half_lit
    :by_age(_) | :exempt(_) => :shuttered
    :past_limit => :unlit
    :no_rate => :missing
  }
}

fn caption(night: Night) -> Text {
  if night.reason is :by_age(_) and night.age is some(age) { return "Age {age}" }
  if night.reason is :past_limit { "Past limit" } else { light_for(night).label }
}

pub view NightWindow(guest: Guest, night: Night, is_picked: Bool, on.pick) {
  <button
    class="plain window light-{light_for(night).name}"
    aria-label="{guest.name}, {wording.day(night.date)}"
    aria-description="Night {night.number}, {euros(night.tax)}. {wording.reason(night.reason)}"
    aria-pressed={is_picked}
    on.click={on.pick()}
  >
    <Arch/>
    <span class="count">"{night.number}"</span>
    <strong>
      if night.tax > 0 { "{euros(night.tax)}" } else { "–" }
    </strong>
    <span>{caption(night)}</span>
    if guest.has_birthday_on(night.date) { <i class="birthday"><Icon name={icons.cake}/></i> }
  </button>
}

pub view Legend() {
  <ul class="legend" aria-label="What the windows mean">
    for light in Light.all if light != :missing {
      <li class="light-{light.name}"><Arch/>{light.label}</li>
    }
    <li><Icon name={icons.cake}/>"Birthday"</li>
  </ul>
}

view Arch() {
  <svg class="arch" viewBox="0 0 62 68" aria-hidden="true">
    <path class="glass" d="M1 67V33C1 13 24 15 31 1c7 14 30 12 30 32v34z"/>
    <rect class="lower-pane" x="1.6" y="31" width="58.8" height="35.4"/>
  </svg>
}
