// The form with which a writer contests a strike.
import widgets/dialog
import ../../src/my_strikes
import ../../src/shown { Quote }
import ./form_fields { LongField }

pub view ContestDialog(post: Quote, suggests_holding: Bool, on.close) {
  var hold_back = suggests_holding

  <dialog.AlertDialog aria-label="Contest this strike" on.close={on.close()}>
    <form
      on.submit={
        await Server.my_strikes.contest(post.id, @hold_back, form)
        await on.close()
      }
    >
      <h2>"Contest as {post.mask.name}"</h2>
      <p class="muted">
        "Moderators see only this alias and this strike. Don't mention your other strikes or a pause, which could link your aliases."
      </p>
      <LongField label="Why is this strike wrong?" name="text" required autocomplete="off"/>
      <label class="choice">
        <input type="checkbox" aria-label="Hold it back" checked={edit @hold_back}/>
        <span>
          "Hold it back for a random 2 to 24 hours"
          <small>"Contests that arrive together can look like one person's."</small>
        </span>
      </label>
      <footer>
        <button type="button" on.click={on.close()}>"Cancel"</button>
        <button class="primary">"Send contest"</button>
      </footer>
    </form>
  </dialog.AlertDialog>
}
