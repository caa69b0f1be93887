// What a thread's starter can do about its answers.
import ../../share/post_ids { number_of }
import ../../src/asking
import ../../src/discussion { Discussion }

pub view StarterBox(thread: Discussion) {
  if thread.status is some(:awaiting(_)) { return }

  <div class="row">
    <button on.click={await Server.asking.ask(thread.id)}>
      if thread.status is none { "Ask for an answer" } else { "Ask for another answer" }
    </button>
    if thread.status == :answered {
      <button on.click={await Server.asking.resolve(thread.id, shown_numbers(thread))}>
        "Mark as resolved"
      </button>
    }
    <small class="muted">"You started this thread. Your mask stays on."</small>
  </div>
}

fn shown_numbers(thread: Discussion) -> List<Int> {
  thread.answers.filter(it => it.signed is not none).map(it => number_of(it.id))
}
