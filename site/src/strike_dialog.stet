// The form with which a moderator gives a strike.
import widgets/dialog
import widgets/toasts
import ../../share/post_ids { PostId }
import ../../src/moderation
import ./form_fields { GroundPicker, LongField }

pub view StrikeDialog(id: PostId, alias: Str, on.close) {
  <dialog.AlertDialog aria-label="Strike for {alias}" on.close={on.close()}>
    <form
      on.submit={
        await Server.moderation.give_strike(id, form)
        toasts.show("Strike given.", kind: :success)
        await on.close()
      }
    >
      <h2>"Give {alias} a strike"</h2>
      <GroundPicker/>
      <LongField label="Reason, which the writer will read" name="note" required/>
      <label><input type="checkbox" name="also_hide"/>"Hide the post too"</label>
      <p class="muted">
        "You won't learn who this is, or whether it's their third. They won't be told who you are."
      </p>
      <footer>
        <button type="button" on.click={on.close()}>"Cancel"</button>
        <button class="danger">"Give strike"</button>
      </footer>
    </form>
  </dialog.AlertDialog>
}
