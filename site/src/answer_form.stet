// The form with which an office-holder answers a thread. It has their address, so it's closed until
// they ask for it. Once it's open it stays, with its text, even if they may no longer answer.
import icons { Icon }
import ../../src/account
import ../../src/answering
import ./form_fields { LongField }

pub view AnswerBox(thread: Int, office: Text?, shows_opening: Bool) {
  var address: Text? = none

  if @address is some(address) {
    <AnswerForm thread={thread} address={address} office={office} on.close={@address = none}/>
  } else if office is not none and shows_opening {
    <div class="row">
      <button
        on.click={
          @address = await Server.account.address()
          Window.focus("answer")
        }
      >
        <Icon name={icons.building_2}/>"Answer for the company…"
      </button>
    </div>
  }
}

view AnswerForm(thread: Int, address: Str, office: Text?, on.close) {
  <form
    class="answer"
    key={thread}
    on.submit={
      _ = await Server.answering.answer(thread, form)
      await on.close()
    }
  >
    <header><Icon name={icons.building_2}/><strong>"Answer for the company"</strong></header>
    <p class="signer">
      "No mask here. This will be signed "
      <strong>{address}</strong>
      if office is some(held) { ", {held}." } else { ", but you no longer hold an office." }
    </p>
    <LongField label="Your answer" id="answer" name="text" required autocomplete="off"/>
    <p class="muted">
      "An answer can't be rewritten or withdrawn. A correction is another answer."
    </p>
    <footer>
      <button type="button" on.click={on.close()}>"Cancel"</button>
      <button class="primary">"Sign and answer"</button>
    </footer>
  </form>
}
