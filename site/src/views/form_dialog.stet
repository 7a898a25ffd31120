// The frame of every form. A click outside doesn't close it, so a slip can't lose what was typed.
import widgets/dialog

// If `on.save` fails, the form stays open and shows why. `other_action` is for a button such as
// Remove.
pub view FormDialog(
  title: Str,
  on.save,
  on.close,
  other_action: view() = view() {},
  children: view(),
) {
  <dialog.AlertDialog class="form-dialog" aria-label={title} on.close={on.close()}>
    <form
      on.submit={
        await on.save()
        on.close()
      }
    >
      <h2>{title}</h2>
      children()
      <footer>
        <span class="other-action">other_action()</span>
        <button type="button" on.click={on.close()}>"Cancel"</button>
        <button class="primary">"Save"</button>
      </footer>
    </form>
  </dialog.AlertDialog>
}
