// The form with which a member reports a post or an answer.
import widgets/dialog
import widgets/toasts
import ../../share/house_rules { Ground }
import ../../share/targets { noun_for, Target }
import ../../src/reports
import ./form_fields { GroundPicker }

pub view ReportDialog(target: Target, on.close) {
  live heading = "Report this {noun_for(target)}"

  fn send(ground: Ground) {
    match target {
      :post(id) => await Server.reports.send(id, ground)
      :answer(id) => await Server.reports.send_for_answer(id, ground)
    }
  }

  <dialog.Dialog aria-label={@heading} on.close={on.close()}>
    <form
      on.submit={
        await send(form)
        toasts.show("Reported. A moderator will take a look.", kind: :success)
        await on.close()
      }
    >
      <h2>{@heading}</h2>
      <GroundPicker/>
      <p class="muted">"Neither the moderators nor the writer will know that it was you."</p>
      <footer>
        <button type="button" on.click={on.close()}>"Cancel"</button>
        <button class="primary">"Send report"</button>
      </footer>
    </form>
  </dialog.Dialog>
}
