// The frame of every form. A click outside doesn't close it, so a slip can't lose what was typed.
import widgets/dialog

// `replaces` is what a save would overwrite, as it's in the book now. If `on.save` fails, the form
// stays open and shows why. `other_action` is for a button such as Remove.
pub view FormDialog<T: Equal + Copy + Owned>(
  title: Str,
  replaces: T,
  on.save,
  on.close,
  other_action: view() = view() {},
  children: view(),
) {
  var seen: T = replaces
  live is_stale = replaces != @seen

  <dialog.AlertDialog class="form-dialog" aria-label={title} on.close={on.close()}>
    <form
      on.submit={
        await on.save()
        on.close()
      }
    >
      <h2>{title}</h2>
      children()
      if @is_stale {
        <div class="alert warning" role="alert">
          <span>"This has been changed in another tab. Cancel to see that change."</span>
          <button type="button" class="small" on.click={@seen = replaces}>
            "Use mine instead"
          </button>
        </div>
      }
      <footer>
        <span class="other-action">other_action()</span>
        <button type="button" on.click={on.close()}>"Cancel"</button>
        <button class="primary" disabled={@is_stale}>"Save"</button>
      </footer>
    </form>
  </dialog.AlertDialog>
}
