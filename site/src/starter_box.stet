// What a thread's starter can do about its answers.
import tab
import ../../share/post_ids { number_of }
import ../../src/asking
import ../../src/discussion { Discussion }

pub view StarterBox(thread: Discussion, shows_opening: Bool) {
  live on_screen = thread.answers.filter(it => it.signed is not none).map(it => number_of(it.id))

  task mark_read {
    run while thread.has_unread_answer and tab.visible
    restart on @on_screen

    await Server.asking.mark_read(thread.id, @on_screen)
  }

  if not shows_opening or thread.status is some(:awaiting(_)) { return }

  <div class="row">
    <button on.click={await Server.asking.ask(thread.id)}>
      if thread.status is none { "Ask for an answer" } else { "Ask for another answer" }
    </button>
    if thread.status == :answered {
      <button on.click={await Server.asking.resolve(thread.id, @on_screen)}>
        "Mark as resolved"
      </button>
    }
    <small class="muted">"You started this thread. Your mask stays on."</small>
  </div>
}
