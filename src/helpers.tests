// What the scenes share. A helper that only one file needs stays in that file, and those for the
// rules' tests are in rules/samples.tests.
import calls { ExportCall, Seen }
import test_tabs { BrowserTab, css }
import server/scenarios {
  anonymous, as_user, becomes_true, Checkpoint, checkpoint, last_as_reply, TestClient, wait,
}
import ../share/house_rules { Verdict }
import ../share/post_ids { AnswerId, number_of, opening_of, PostId, thread_of }
import ./account
import ./answering
import ./desk
import ./discussion { ShownPost }
import ./moderation
import ./my_strikes
import ./people
import ./posting
import ./reset
import ./roles { Role }
import ./shown { ShownStrike }
import ./threads { Listing, Summary }

// People

// The settings in `play` add an admin, who is `signed_in("admin")`.
pub fn signed_in(name: Str) -> TestClient {
  signing_in = Server.account.sign_in("{name}@example.com", "a-password")
  as_user(name).with_login(anonymous().post_call(signing_in))
}

pub fn joined(name: Str, role: Role = :member) -> TestClient { invited(name, role).0 }

// Returns someone whom the admin has invited, and their account's id.
pub fn invited(name: Str, role: Role = :member) -> (TestClient, Text) {
  (admin, since) = (signed_in("admin"), checkpoint())
  _ = admin.send(Server.people.invite("{name}@example.com"))
  anonymous().send(Server.reset.set_password(mailed_code(name, since), "a-password"))
  id = id_of(admin, name)
  if role is not :member { admin.send(Server.people.set_role(id, role)) }
  (signed_in(name), id)
}

// Returns someone who has joined, and is Head of People.
pub fn in_office(name: Str, role: Role = :member) -> TestClient {
  (holder, id) = invited(name, role)
  signed_in("admin").send(Server.people.set_office(id, "Head of People"))
  holder
}

pub fn id_of(staff: TestClient, name: Str) -> Text {
  everyone = staff.send(Server.people.list())
  copy (everyone.first_where(it => it.email == "{name}@example.com") else panic("not listed")).id
}

// Returns the code in the newest mail to them, which starts with that or with a link that ends in
// it.
pub fn mailed_code(name: Str, since: Checkpoint) -> Text {
  to_them: Text = "MAIL {name.lower_ascii()}@example.com"
  expect becomes_true(20s, () => not since.outgoing_calls(to_them).is_empty())
  line = copy last_as_reply(since.outgoing_calls(to_them)).body.lines()[0]
  Text(line.cut('#').1 else line)
}

pub fn sign_in_by_form(tab: BrowserTab, name: Str, password: Str) {
  tab.type("Email", "{name}@example.com")
  tab.type("Password", password)
  tab.click("Sign in")
}

pub fn disable_and_enable(admin: TestClient, account: Str) {
  for is_disabled in [true, false] { admin.send(Server.people.set_disabled(account, is_disabled)) }
}

// Threads

// Starts a thread, and returns its opening post's id.
pub fn started(writer: TestClient, title: Str, text: Str = "Is it just me?") -> PostId {
  opening_of(writer.send(Server.posting.start(title, :pay, text)))
}

// Starts a thread that asks for an answer, and returns its id.
pub fn asked(writer: TestClient, title: Str = "Pay") -> Int {
  writer.send(Server.posting.start(title, :pay, "Is it just me?", true))
}

// The reply is to everyone, unless `to` has the number of a post.
pub fn replied(writer: TestClient, thread: Int, text: Str = "Me too.", to: Int? = none) -> PostId {
  writer.send(Server.posting.reply(thread, to, text))
}

pub fn answered(holder: TestClient, thread: Int, text: Str = "We're looking into it.") -> AnswerId {
  holder.send(Server.answering.answer(thread, text))
}

// The list of threads as it first opens: every topic and status, by "Active", on page 1.
pub fn list_call(search: Str = "") -> ExportCall<Listing> {
  Server.threads.list(none, search, :active, 1)
}

pub fn listed(reader: TestClient, search: Str = "") -> List<Summary> {
  reader.send(list_call(search)).threads
}

pub fn post_as_seen(reader: TestClient, id: PostId) -> ShownPost {
  copy reader.send(Server.discussion.read(thread_of(id))).posts[number_of(id) - 1]
}

pub fn alias_on(reader: TestClient, id: PostId) -> Text { post_as_seen(reader, id).mask.name }

// Strikes

pub fn struck(moderator: TestClient, id: PostId, note: Str = "That's an insult.") -> PostId {
  moderator.send(Server.moderation.give_strike(id, :attack, note))
  id
}

pub fn contested(writer: TestClient, id: PostId, hold_back: Bool = false) -> PostId {
  writer.send(Server.my_strikes.contest(id, hold_back, "It was about the policy."))
  id
}

pub fn ruled(moderator: TestClient, id: PostId, verdict: Verdict) {
  moderator.send(
    Server.moderation.decide(id, Seen.of(strike_on(moderator, id)), verdict, "I've read it again.")
  )
}

pub fn strike_on(moderator: TestClient, id: PostId) -> ShownStrike {
  moderator.send(Server.desk.case(id)).strike else panic("it has no strike")
}

// Tries to reply in the first thread.
pub fn is_paused(writer: TestClient) -> Bool {
  _ = replied(writer, 1) catch refusal {
    expect refusal.message.starts_with("Your posting is paused")
    return true
  }

  false
}

// Screens

// Waits long enough for every open screen to show what others have just done.
pub fn let_screens_catch_up() { wait(3s) }

// What a screen's badges say, once it has caught up.
pub fn badges(tab: BrowserTab) -> List<Text> {
  let_screens_catch_up()
  tab.texts(css(".thread-status"))
}

pub fn count_warnings(forms: [BrowserTab]) -> Int {
  let_screens_catch_up()
  forms.count(
    tab => tab.is_visible("Fewer than ten people can sign in, so it's easier to guess who you are.")
  )
}
