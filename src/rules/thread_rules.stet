// The rules about a thread as a whole: the times that it saves, and its starter's signals.
import server/backend { Tx }
import ../../share/post_ids { opening_of }
import ../forum { shows_opening }
import ../state { State }
import ../status { status_of }
import ./caller { is_writer }

pub fn enforce(before: State, after: State, edit tx: Tx) {
  only_hours = tx.keeps_rule(
    "the time of what's said in a thread is only saved to the hour",
    only_hours_are_saved(before, after),
  )
  proved require only_hours

  by_starter = tx.keeps_rule(
    "only its starter asks about a thread or resolves it, while its opening post is shown",
    only_starters_signal(before, after, tx),
  )
  proved require by_starter

  was_answered = tx.keeps_rule(
    "a thread is only resolved while it's answered",
    only_answered_threads_are_resolved(before, after),
  )
  proved require was_answered
}

fn only_hours_are_saved(before: State, after: State) -> Bool {
  after.forum.posts.all_new_values(before.forum.posts, post => post.hour, is_on_the_hour)
    and after.company.answers.all_new_values(before.company.answers, it => it.hour, is_on_the_hour)
    and after.forum.signals.all_new_values(before.forum.signals, it => it.hour, is_on_the_hour)
}

fn is_on_the_hour(moment: Moment) -> Bool { moment.ms().floor_mod(3_600_000) == 0 }

// This goes by the later State, since a thread can be started and asked about in one change.
fn only_starters_signal(before: State, after: State, tx: Tx) -> Bool {
  after.forum.signals.all_changes(before.forum.signals, (thread, _, signal) => {
    signal?.answers_before == after.company.answers.count_under(thread)
      and is_writer(after, tx, opening_of(thread))
      and shows_opening(after.forum.posts, thread)
  })
}

fn only_answered_threads_are_resolved(before: State, after: State) -> Bool {
  after.forum.signals.all_changes(before.forum.signals, (thread, _, signal) => {
    signal?.kind != :resolved or status_of(before.forum, before.company, thread) == :answered
  })
}
