// Runs generated steps in one thread, on the real server and on a plain model of NOTES.md.
import server/scenarios { Reply, TestClient, kill, move_clock, start }
import ./answering
import ./asking
import ./discussion
import ./helpers { in_office, joined, list_call, replied, started }
import ./main { play }
import ./moderation
import ./my_masks
import ./nav
import ./posting

// Ann starts the thread, and Mo is a moderator. Hana and Mo have offices.
type Person = ann | hana | mo

// An answer is picked by its place among those that there are.
type Deed = ask | resolve | answer | flip_answer(u8) | flip_opening | read | reply

// `load` is Ann's screen catching up. Until then she resolves and reads from the old one.
type Step = act(Deed) | act_as(Person, Deed) | load | an_hour | crash
type Steps = List<Step> where it.size <= 30

table usual_doer(deed: Deed) -> Person {
  :ask or :resolve or :read or :reply => :ann
  :answer                             => :hana
  :flip_answer(_) or :flip_opening    => :mo
}

type Event = asked(Moment) | answered(Int) | resolved

// Unlike the server, this keeps all that has happened, in order.
data Model {
  hour: Moment,
  said: List<(Moment, Int?)>,  // the hour of each post or answer, with an answer's number
  events: List<Event> = [],
  writers: List<Person> = [],
  hidden: Set<Int> = Set(),
  is_opening_hidden: Bool = false,
  on_screen: List<Int> = [],
  have_read: List<Int> = [],
}

fn Model.shown(self) -> List<Int> {
  List.filled_by(@writers.size, i => i + 1).filter(number => not @hidden.has(number))
}

fn Model.status(self) -> Status? {
  if @is_opening_hidden { return none }
  match try @events.last_where(it => not (it is :answered(number) and @hidden.has(number))) {
    :asked(hour) => :awaiting(hour)
    :answered(_) => :answered
    :resolved => :resolved
  }
}

fn Model.active_hour(self) -> Moment? {
  @said.last_where(((_, answer)) => not (answer is some(number) and @hidden.has(number)))?.0
}

fn Model.picked(self, place: u8) -> Int { Int(place) % max(1, @writers.size) + 1 }

fn Model.allows(self, who: Person, deed: Deed) -> Bool {
  match deed {
    :ask => who is :ann and not @is_opening_hidden
    :resolve => who is :ann and @status() == :answered and @shown().all(it => @on_screen.has(it))
    :answer => who is not :ann and not @is_opening_hidden and @shown().size < 20
    :flip_answer(place) => who is :mo and @writers.get(@picked(place) - 1) == :hana
    :flip_opening => who is :mo
    :read => who is :ann
    :reply => true
  }
}

fn Model.apply(edit self, who: Person, deed: Deed) {
  match deed {
    :ask => if @status() is not some(:awaiting(_)) { @events.push(:asked(@hour)) }
    :resolve => @events.push(:resolved)
    :answer => {
      @writers.push(who)
      @events.push(:answered(@writers.size))
      @said.push((@hour, @writers.size))
    }
    :flip_answer(place) => {
      number = @picked(place)
      if @hidden.has(number) { @hidden.swap_remove(number) } else { @hidden.add(number) }
    }
    :flip_opening => @is_opening_hidden = not @is_opening_hidden
    :read => @have_read += @on_screen
    :reply => @said.push((@hour, none))
  }
}

fn Model.send(self, client: TestClient, deed: Deed) -> Reply {
  match deed {
    :ask => client.post_call(Server.asking.ask(1))
    :resolve => client.post_call(Server.asking.resolve(1, @on_screen))
    :answer => client.post_call(Server.answering.answer(1, "Soon."))
    :flip_answer(place) => {
      number = @picked(place)
      client.post_call(Server.moderation.set_answer_hidden((1, number), not @hidden.has(number)))
    }
    :flip_opening => client.post_call(Server.moderation.set_hidden((1, 1), not @is_opening_hidden))
    :read => client.post_call(Server.asking.mark_read(1, @on_screen))
    :reply => client.post_call(Server.posting.reply(1, none, "When?"))
  }
}

fn Model.expect_screens(self, who: Person, client: TestClient) {
  (status, thread) = (@status(), client.send(Server.discussion.read(1)))
  has_dot = who is :ann and @shown().any(it => not @have_read.has(it))
  expect thread.status == status and thread.has_unread_answer == has_dot
  expect thread.answers.filter_map(it => (it.id.1, try it.signed?.address))
    == @shown().map(number => (number, "{@writers[number - 1].name}@example.com"))

  listing = client.send(list_call())
  expect listing.threads[0].status == status
  expect listing.awaiting == if status is some(:awaiting(_)) { 1 } else { 0 }
  mine = client.send(Server.my_masks.list())[0]
  expect mine.status == status and mine.has_unread_answer == has_dot
  expect listing.threads[0].active_hour == @active_hour() and mine.active_hour == @active_hour()
  expect client.send(Server.nav.summary()).has_unread_answer == has_dot
}

fn expect_agreement(steps: [Step]) {
  clients = [joined("ann"), in_office("hana"), in_office("mo", :moderator)]
  _ = started(clients[0], "Pay")
  for client in clients { _ = replied(client, 1) }
  hour = clients[0].send(Server.discussion.read(1)).posts[0].hour
  var model = Model { hour, said: [(hour, none)] }
  for step in steps {
    match step {
      :act(deed) => model.try_out(usual_doer(deed), deed, clients)
      :act_as(who, deed) => model.try_out(who, deed, clients)
      :load => model.on_screen = model.shown()
      :an_hour => {
        move_clock(1h)
        model.hour += 1h
      }
      :crash => {
        kill()
        start([])
      }
    }

    for who in [Person.ann, Person.hana] { model.expect_screens(who, clients[Int(who)]) }
  }
}

fn Model.try_out(edit self, who: Person, deed: Deed, clients: [TestClient]) {
  status = @send(clients[Int(who)], deed).status()
  if @allows(who, deed) {
    expect status == 200
    @apply(who, deed)
  } else {
    expect status is 400 | 403 | 404
  }
}

// Random steps seldom reach a resolution, so half of the runs start near to one.
test "statuses, dots and last activity agree with a plain model" (is_answered: Bool, steps: Steps)
    with scenarios {
  set_time_limit(5m)
  opening: List<Step> = if is_answered { [:act(:ask), :an_hour, :act(:answer), :load] } else { [] }
  play(() => expect_agreement(opening + steps))
}

test "hiding and showing answers never reorders what happened within one hour" with scenarios {
  play(() => expect_agreement([
    :act(:ask), :act(:answer), :act(:flip_answer(0)), :an_hour, :act(:ask), :act(:flip_answer(0)),
    :act(:flip_answer(0)), :act(:answer), :load, :act(:read), :act(:resolve), :act(:flip_answer(0)),
    :act(:flip_answer(1)), :act(:ask), :act(:flip_answer(1)), :crash, :act(:answer), :load,
    :act(:flip_answer(0)), :act(:resolve), :act_as(:mo, :answer), :act(:flip_answer(3)),
  ]))
}
