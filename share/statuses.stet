// Where a thread stands with the company. `tone` is the color of its badge.
pub table StatusKind | label: Str        | tone: Literal {
  awaiting           | "Awaiting answer" | "warning"
  answered           | "Answered"        | "primary"
  resolved           | "Resolved"        | "success"
}

pub type Status = awaiting(since: Moment) | answered | resolved

pub table kind_of(status: Status) -> StatusKind {
  :awaiting(_) => :awaiting
  :answered    => :answered
  :resolved    => :resolved
}
