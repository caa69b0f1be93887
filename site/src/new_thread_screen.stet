// The form that starts a thread.
import router
import ../../share/topics { Topic }
import ../../src/crowd
import ../../src/my_strikes
import ../../src/posting
import ./form_fields { Field, LongField }
import ./layout { Shell }
import ./mask { UnknownMask }
import ./parts { SmallCrowdWarning }
import ./strike_parts { PauseNotice }

view NewThreadScreen(topic: Topic = :other) at "/new" in Shell {
  live paused_until = await Server.my_strikes.paused_until()
  live is_crowd_small = await Server.crowd.is_small()

  <title>"Start a thread"</title>
  <h1>"Start a thread"</h1>
  <PauseNotice until={@paused_until}/>
  if @is_crowd_small { <SmallCrowdWarning/> }
  <div class="with-aside">
    <NewThreadForm topic={topic} is_paused={@paused_until is not none}/>
    <aside>
      <section class="card">
        <UnknownMask/>
        <h2>"You'll get a new mask"</h2>
        <p>"It hides your account, but not what you say."</p>
        <ul>
          <li>"Leave out details that only you could know."</li>
          <li>"Round any numbers, and blur any dates."</li>
          <li>"Skip the phrases that people know you by."</li>
          <li>"Don't mention your other threads."</li>
        </ul>
      </section>
    </aside>
  </div>
}

view NewThreadForm(topic: Topic, is_paused: Bool) {
  <form
    class="card"
    key={1}
    on.submit={
      // allow(unchecked-edit): the topic is only a suggestion, and the form replaces nothing.
      id = await Server.posting.start(form)
      router.replace("/threads/{id}")
    }
  >
    <Field
      label="Title"
      name="title"
      placeholder="What's hard to say out loud?"
      required
      autocomplete="off"
      autofocus
    />
    <label>
      "Topic"
      <select name="topic" value={topic.name}>
        for choice in Topic.all { <option value={choice.name}>{choice.label}</option> }
      </select>
    </label>
    <LongField label="Your post" name="text" class="tall" required autocomplete="off"/>
    <label><input type="checkbox" name="also_ask"/>"Ask the company for an answer"</label>
    <footer>
      <button type="button" class="ghost" on.click={router.push("/")}>"Cancel"</button>
      <button class="primary" disabled={is_paused}>"Post thread"</button>
    </footer>
  </form>
}
