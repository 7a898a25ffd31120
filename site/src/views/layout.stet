// The frame around every screen.
import icons { Icon }
import router
import widgets/shortcuts { Command }
import widgets/toasts
import widgets/tooltips
import ../desk
import ../rules/people { find_double_stay }
import ../wording
import ./backups { UnsavedAlert }

type Step = back | forward

pub view Layout(children: view()) {
  live section = router.segments().first() else "parties"

  live commands = [
    Command { id: Step.back, label: "Undo", keys: "mod+z" },
    Command { id: Step.forward, label: "Redo", keys: "mod+shift+z" },
  ]
  var listener = shortcuts.Listener()

  <div
    class="shell"
    on.keydown={match @listener.press(event, @commands) else return {
      :back => desk.step_back()
      :forward => desk.step_forward()
    }}
  >
    <header>
      <a class="brand" href="/"><img src="/window.svg" alt=""/>{desk.book.house.name}</a>
      <nav>
        <a href="/" aria-current={if @section == "parties" { "page" }}>
          <Icon name={icons.concierge_bell}/>"Front desk"
        </a>
        <a href="/summary" aria-current={if @section == "summary" { "page" }}>
          <Icon name={icons.landmark}/>"Monthly tax"
        </a>
        <a href="/rates" aria-current={if @section == "rates" { "page" }}>
          <Icon name={icons.percent}/>"Tax table"
        </a>
        <a href="/house" aria-current={if @section == "house" { "page" }}>
          <Icon name={icons.house}/>"House"
        </a>
      </nav>
      <UndoButtons/>
    </header>
    <main class="flow">
      if desk.is_unreadable {
        <p class="alert danger">
          "Your saved book couldn’t be read, so this is the sample. "
          "Under House, you can restore a backup, and download or discard what was saved."
        </p>
      }
      <UnsavedAlert/>
      <DoubleStayAlert/>
      children()
    </main>
    <toasts.ToastList/>
    <tooltips.Tooltips/>
  </div>
}

// No change makes a double stay, but a backup may have brought one.
view DoubleStayAlert() {
  live found = find_double_stay(desk.book.parties)

  if @found is some(found) {
    <p class="alert danger screen-only">
      "{wording.double_stay(found)} Their tax may be too high until you remove one, and give its "
      "nights to the other. If they’re two people, give them both a date of birth."
    </p>
  }
}

view UndoButtons() {
  <div class="row">
    <button
      class="ghost icon"
      aria-label="Undo"
      data-tip="Undo"
      disabled={not desk.can_undo}
      on.click={desk.step_back()}
    >
      <Icon name={icons.undo_2}/>
    </button>
    <button
      class="ghost icon"
      aria-label="Redo"
      data-tip="Redo"
      disabled={not desk.can_redo}
      on.click={desk.step_forward()}
    >
      <Icon name={icons.redo_2}/>
    </button>
  </div>
}
