import ../company { Answer }
import ../forum { Post, Signal }
import ./samples {
  anns_post, broken_by_adding, broken_rule, change_by, hanas, heron, sample, with_office,
}

test "a post doesn't have the minute that it was written" {
  rule = "the time of what's said in a thread is only saved to the hour"
  exact = Moment.epoch() + 1m
  post = Post { alias: heron, text: "Hello", hour: exact }
  expect broken_rule(sample(), "ann", :member, db => db.forum.posts.put((1, 2), post)) == rule
}

test "an answer doesn't have the minute that it was written" {
  hana = change_by("hana")
  expect broken_by_adding(with_office(hana.user_id), hana, Answer {
    ..hanas,
    hour: hanas.hour + 1m,
  }) == "the time of what's said in a thread is only saved to the hour"
}

const starter_rule =
  "only its starter asks about a thread or resolves it, while its opening post is shown"

const asked = Signal { kind: :asked, hour: Moment.epoch(), answers_before: 1 }

fn broken_by_signal(before: State, account: Str, signal: Signal) -> Text {
  broken_rule(before, account, :admin, db => db.forum.signals.put(1, signal))
}

test "only its starter asks about a thread or resolves it, and not once its opening post has gone" {
  var before = with_office("hana")
  signal = Signal { ..asked, kind: each(:asked, :resolved) }
  expect broken_by_signal(before, "ann", signal) == ""
  expect broken_by_signal(before, "hana", signal) == starter_rule
  expect broken_by_signal(before, "ann", Signal { ..signal, answers_before: 2 }) == starter_rule
  expect broken_by_signal(before, "ann", Signal { ..signal, hour: signal.hour + 1m })
    == "the time of what's said in a thread is only saved to the hour"
  _ = before.forum.posts.update(anns_post, post => { post.is_hidden = true })
  expect broken_by_signal(before, "ann", signal) == starter_rule
}

test "no change resolves a thread that's awaiting an answer, or drops what its starter asked" {
  var before = with_office("hana")
  before.forum.signals.put(1, asked)
  expect broken_by_signal(before, "ann", Signal { ..asked, kind: :resolved })
    == "a thread is only resolved while it's answered"
  expect broken_rule(before, "ann", :admin, db => db.forum.signals.remove(1)) == starter_rule
}
