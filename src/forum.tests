// Runs generated steps on the real server and on a plain model of NOTES.md. The proofs mostly say
// what can't happen, so this is what notices a fair request being refused, or a wrong screen.
import calls { Seen }
import server/scenarios { Reply, TestClient, kill, start, wait }
import ../share/house_rules { Ground }
import ./agreeing
import ./desk
import ./discussion
import ./helpers { is_paused, joined, replied, signed_in, started }
import ./main { play }
import ./moderation
import ./my_strikes
import ./nav
import ./posting
import ./reports
import ./shown { ShownStrike }

// Ann is a member, and the others are moderators.
type Person = ann | mo | mi

// Ann's posts are in two threads, and so under two aliases.
table Sample | id: PostId | writer: Person | reply_to: Int? {
  first      | (1, 1)     | :ann           | none
  second     | (1, 2)     | :ann           | none
  mos_reply  | (1, 3)     | :mo            | 2
  mos        | (2, 1)     | :mo            | none
  third      | (2, 2)     | :ann           | 1
  fourth     | (2, 3)     | :ann           | 2
}

table with_replies(sample: Sample) -> List<Sample> {
  :second => [:second, :mos_reply]
  :mos    => [:mos, :third, :fourth]
  :third  => [:third, :fourth]
  else    => [sample]
}

type Deed =
  | strike(Ground)
  | lift
  | uphold
  | contest
  | withdraw
  | hide
  | hide_with_replies
  | show
  | report(Ground)
  | dismiss
  | agree
  | take_back

type Step = act(Person, Deed, Sample) | read_strikes(Person) | three_days | crash
type Steps = List<Step> where it.size <= 30

data ModelPost {
  is_withdrawn: Bool = false,
  is_hidden: Bool = false,
  agreeing: Set<Person> = Set(),
  reporters: Set<Person> = Set(),
  open_reports: List<Ground> = [],
  strikers: Set<Person> = Set(),
  contested_on: Int? = none,
  ruling: Deed? = none,
  counts: Bool = false,
}

fn ModelPost.is_shown(self) -> Bool { not @is_withdrawn and not @is_hidden }
fn ModelPost.has_strike(self) -> Bool { not @strikers.is_empty() }

// Unlike the server, this knows who wrote each post, and saves each pause.
data Model {
  posts: List<ModelPost>,
  today: Int = 0,
  pause_ends: Map<Person, Int> = Map(),
  with_dot: Set<Person> = Set(),
}

fn Model.may_moderate(self, who: Person, sample: Sample) -> Bool {
  post = @posts[Int(sample)]
  was_noticed = post.is_hidden or post.has_strike() or not post.open_reports.is_empty()
  who is not :ann and who != sample.writer and (was_noticed or not post.is_withdrawn)
}

fn Model.shown_with_replies(self, sample: Sample) -> List<Sample> {
  with_replies(sample).filter(it => @posts[Int(it)].is_shown())
}

fn Model.allows(self, who: Person, deed: Deed, sample: Sample) -> Bool {
  (post, is_writer) = (@posts[Int(sample)], who == sample.writer)
  may_moderate = @may_moderate(who, sample)
  match deed {
    :strike(_) => may_moderate and not post.strikers.has(who) and post.ruling is none
    :lift => may_moderate and post.has_strike() and post.ruling != :lift
    :uphold => may_moderate
      and post.ruling is none
      and post.contested_on is some(day)
      and (not post.strikers.has(who) or @today >= day + 2)
    :contest =>
      is_writer and post.has_strike() and post.contested_on is none and post.ruling is none
    :withdraw => is_writer
    :hide | :show | :dismiss => may_moderate
    :hide_with_replies =>
      who is not :ann and @shown_with_replies(sample).all(it => it.writer != who)
    :report(_) => not is_writer and post.is_shown() and not post.reporters.has(who)
    :agree | :take_back => not is_writer and post.is_shown()
  }
}

fn Model.apply(edit self, who: Person, deed: Deed, sample: Sample) {
  edit post = @posts[Int(sample)]
  match deed {
    :strike(ground) => {
      if not post.has_strike() { post.counts = true }
      post.strikers.add(who)
      post.open_reports.retain(it => it != ground)
    }
    :lift => (post.ruling, post.counts) = (deed, false)
    :uphold => post.ruling = deed
    :contest => post.contested_on = @today
    :withdraw => post.is_withdrawn = true
    :hide | :show => post.is_hidden = deed is :hide
    :hide_with_replies => {
      for each_one in @shown_with_replies(sample) { @posts[Int(each_one)].is_hidden = true }
    }
    :report(ground) => {
      post.reporters.add(who)
      post.open_reports.push(ground)
    }
    :dismiss => post.open_reports = []
    :agree => post.agreeing.add(who)
    :take_back => post.agreeing.swap_remove(who)
  }

  if deed is :strike(_) | :lift | :uphold { @with_dot.add(sample.writer) }
  if @counted(sample.writer).size >= 3 {
    _ = @pause_ends.get_or_insert(sample.writer, @today + 7)
  } else {
    @pause_ends.swap_remove(sample.writer)
  }
}

fn Model.counted(self, who: Person) -> List<PostId> {
  Sample.all.filter(it => it.writer == who and @posts[Int(it)].counts).map(it => it.id)
}

fn Model.pass_days(edit self, days: Int) {
  @today += days
  for sample in Sample.all {
    if @pause_ends.get(sample.writer) is some(end) and end <= @today {
      @posts[Int(sample)].counts = false
    }
  }

  today = @today
  @pause_ends.retain((_, end) => today < end)
}

// `judge` is a moderator, who looks up what a decision has to say that it saw.
fn send(client: TestClient, deed: Deed, id: PostId, judge: TestClient) -> Reply {
  case = some(judge.send(Server.desk.case(id))) catch calls.CallError { kind: :not_found, .. } {
    none
  }

  no_strike = ShownStrike { given: Moment.epoch(), reasons: [], contest: none, ruling: none }
  seen = Seen.of(case?.strike else no_strike)
  match deed {
    :strike(ground) => client.post_call(Server.moderation.give_strike(id, ground, "Rude."))
    :lift => client.post_call(Server.moderation.decide(id, seen, :lifted, "Fair."))
    :uphold => client.post_call(Server.moderation.decide(id, seen, :upheld, "Still rude."))
    :contest => client.post_call(Server.my_strikes.contest(id, false, "Unfair."))
    :withdraw => client.post_call(Server.posting.withdraw(id))
    :hide | :show => client.post_call(Server.moderation.set_hidden(id, deed is :hide))
    :hide_with_replies => client.post_call(Server.moderation.hide_with_replies(id, [1, 2, 3]))
    :report(ground) => client.post_call(Server.reports.send(id, ground))
    :dismiss => client.post_call(Server.reports.dismiss(id, Seen.of(case?.reports else [])))
    :agree | :take_back => client.post_call(Server.agreeing.set(id, deed is :agree))
  }
}

fn Model.expect_screens(self, who: Person, client: TestClient) {
  shown_posts = [1, 2].flat_map(thread => client.send(Server.discussion.read(thread)).posts)
  for sample in Sample.all {
    post = @posts[Int(sample)]
    seen = shown_posts.first_where(it => it.id == sample.id) else panic("a post has gone")
    expect seen.is_mine == (who == sample.writer)
    expect (seen.body == :words(sample.name)) == post.is_shown()
    expect (seen.body is :hidden) == (post.is_hidden and not post.is_withdrawn)
    expect seen.agreements == post.agreeing.size and seen.i_agree == post.agreeing.has(who)
    expect seen.may_moderate == @may_moderate(who, sample)
    expect seen.i_reported == post.reporters.has(who)
    expect seen.has_strike == (post.has_strike() and (who is not :ann or seen.is_mine))
    expect seen.is_strike_lifted == (seen.has_strike and post.ruling == :lift)
  }

  record = client.send(Server.my_strikes.record())
  expect record.strikes.filter(it => it.counts).map(it => it.post.id).sorted() == @counted(who)
  expect (record.paused_until is not none) == @pause_ends.has(who)
  expect client.send(Server.nav.summary()).has_strike_news == @with_dot.has(who)
  expect is_paused(client) == @pause_ends.has(who)
  if who is not :ann {
    expect client.send(Server.desk.waiting()).map(it => (it.post.id, it.reports)) == @queue()
  }
}

fn Model.queue(self) -> List<(PostId, List<Ground>)> {
  waiting = Sample.all.filter(sample => {
    post = @posts[Int(sample)]
    not post.open_reports.is_empty() or (post.contested_on is not none and post.ruling is none)
  })

  waiting.map(sample => (sample.id, @posts[Int(sample)].open_reports))
}

fn expect_agreement(steps: [Step]) {
  var clients = [joined("ann"), joined("mo", :moderator), joined("mi", :moderator)]
  for sample in Sample.all {
    writer = clients[Int(sample.writer)]
    id = if sample.id.1 == 1 {
      started(writer, "Pay", sample.name)
    } else {
      replied(writer, sample.id.0, sample.name, to: sample.reply_to)
    }

    expect id == sample.id
  }

  var model = Model { posts: Sample.all.map(_ => ModelPost {}) }
  for step in steps {
    match step {
      :act(who, deed, sample) => {
        status = send(clients[Int(who)], deed, sample.id, judge: clients[Int(Person.mi)]).status()
        if model.allows(who, deed, sample) {
          expect status == 200
          model.apply(who, deed, sample)
        } else {
          expect status is 400 | 403 | 404
        }
      }
      :read_strikes(who) => {
        client = clients[Int(who)]
        client.send(Server.my_strikes.mark_read(client.send(Server.my_strikes.record()).news_count))
        model.with_dot.swap_remove(who)
      }
      :three_days => {
        wait(72h)
        model.pass_days(3)
        for who in Person.all { clients[Int(who)] = signed_in(who.name) }  // Sessions run out.
      }
      :crash => {
        kill()
        start([])
      }
    }

    for who in Person.all { model.expect_screens(who, clients[Int(who)]) }
  }
}

// Random steps seldom reach a third strike, a contest or a post with two reports, so each run
// starts near to them.
test "the server agrees with a plain model of the rules" (is_paused_at_first: Bool, steps: Steps)
    with scenarios {
  set_time_limit(5m)
  var opening: List<Step> = [
    :act(:mo, :strike(:attack), :first), :act(:mi, :strike(:attack), :third),
    :act(:ann, :contest, :first),
  ]
  opening += [:act(:mo, :report(:attack), :second), :act(:mi, :report(:unmasking), :second)]
  if is_paused_at_first {
    opening += [:act(:mo, :strike(:attack), :second), :three_days]
  }

  play(() => expect_agreement(opening + [:read_strikes(:ann)] + steps))
}

// Random steps seldom change one strike several times, so this tries every order of that.
test "a writer has the dot just while a moderator has done something that they haven't read"
    with scenarios {
  set_time_limit(5m)
  var steps: List<Step> = [:act(:mo, :strike(:attack), :first), :act(:ann, :contest, :first)]
  for _ in 0..2 {
    if each(true, false) { steps.push(:read_strikes(:ann)) }
    steps.push(:act(:mi, each<Deed>(:strike(:unmasking), :uphold, :lift, :hide), :first))
  }

  play(() => expect_agreement(steps))
}

test "a pause that a lift ended starts afresh at the next strike, and is served in full"
    with scenarios {
  play(() => expect_agreement([
    :act(:mo, :strike(:attack), :first), :act(:mo, :strike(:attack), :second),
    :act(:mi, :strike(:attack), :third), :three_days, :act(:mi, :lift, :second), :three_days,
    :act(:mi, :strike(:attack), :fourth), :crash, :three_days, :three_days, :three_days,
    :act(:mi, :strike(:attack), :first), :act(:mo, :lift, :third),
  ]))
}
