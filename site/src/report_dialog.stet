// The form with which a member reports a post or an answer.
import widgets/dialog
import widgets/toasts
import ../../share/house_rules { Ground }
import ./form_fields { GroundPicker }

pub view ReportDialog(noun: Str, on.send: Ground, on.close) {
  fn send(ground: Ground) { await on.send(ground) }

  <dialog.Dialog aria-label="Report this {noun}" on.close={on.close()}>
    <form
      on.submit={
        await send(form)
        toasts.show("Reported. A moderator will take a look.", kind: :success)
        await on.close()
      }
    >
      <h2>"Report this {noun}"</h2>
      <GroundPicker/>
      <p class="muted">"Neither the moderators nor the writer will know that it was you."</p>
      <footer>
        <button type="button" on.click={on.close()}>"Cancel"</button>
        <button class="primary">"Send report"</button>
      </footer>
    </form>
  </dialog.Dialog>
}
