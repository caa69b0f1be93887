// The form with which someone closes their own account.
import widgets/dialog
import ../../src/closing
import ./form_fields { Field }

pub view ClosingDialog(on.close) {
  <dialog.AlertDialog aria-label="Close your account" on.close={on.close()}>
    <form
      on.submit={
        await Server.closing.close(form)
        Server.sign_out("/closed")
      }
    >
      <h2>"Close your account"</h2>
      <p>
        <strong>"This can't be undone."</strong>
        " You'll be signed out everywhere, and nobody will ever sign in to it again. Your address can't be invited again either."
      </p>
      <p class="muted">
        "Your posts, answers, strikes and contests stay as they are, so first withdraw any post that you want gone. Admins will see that the account is closed."
      </p>
      <Field
        label="Current password"
        name="password"
        type="password"
        required
        autocomplete="current-password"
      />
      <footer>
        <button type="button" on.click={on.close()}>"Cancel"</button>
        <button class="danger">"Close my account"</button>
      </footer>
    </form>
  </dialog.AlertDialog>
}
