// What a strike may be given for, what follows from it, and the limits on what people add.
//
// The claims and src/rules/ spell these numbers out again on purpose, so that they'd catch a slip
// here. To change one, change it there too.

pub const strikes_for_a_pause = 3
pub const pause_length = 168h

// How long a moderator who gave a strike has to leave its contest to the others.
pub const second_opinion_time = 48h

// A contest that's held back reaches the moderators after a random time between these.
pub const shortest_hold = 2h
pub const longest_hold = 24h

// A flood can't be traced or erased, so each person may add only so much in a day, by UTC.
pub const max_daily_posts = 200
pub const max_daily_reports = 50

// A thread is read whole, so it takes no reply while it shows this many posts.
pub const max_thread_posts = 1_000
pub const full_thread_message = "This thread is full. Start a new one."

// A thread takes no answer while it shows this many.
pub const max_thread_answers = 20

pub type Verdict = upheld | lifted

// The grounds for a report or a strike.
pub table Ground  | label: Str           | rule: Str {
  attack          | "Personal attack"    | "Criticize decisions as hard as you like, but don't insult people."
  harassment      | "Harassment"         | "No threats, no hounding, and no contempt for who someone is."
  unmasking       | "Unmasking"          | "Don't guess or hint at who is behind an alias."
  private_matters | "Private matters"    | "Keep other people's health, pay and home lives out of it."
  disruption      | "Spam or disruption" | "Don't flood a thread, or drag it off its subject."
}
