// The server library names a caller in some of its log's lines, as when it turns a call away or is
// overloaded. An account and a time are enough to unmask a writer, so this takes the accounts out.
import codec
import system
import unicode

pub data MaskedLog {}

pub MaskedLog is Log {
  forward is_enabled

  fn line(self, line: LogLine) { Log.line(masked(line) else line) }

  fn record(self, record: system.LogRecord) {
    if masked(record.text()) is some(line) { Log.line(line) } else { Log.record(record) }
  }
}

// The lines about sign-ins, passwords and admins' requests begin with this, and keep their
// accounts.
const about_an_account = "app: "

// Returns none if the line can be logged as it is.
fn masked(line: LogLine) -> LogLine? {
  text: Text = "{line}"
  without = without_accounts(text)
  if without == text or text.starts_with(about_an_account) { return none }
  "masked: {without}"
}

// An account's id is an m and 32 hex digits.
fn without_accounts(text: Str) -> Text {
  var rest = Text(text)
  for word in unicode.split_where(text, c => not unicode.is_word_char(c)) {
    if word.strip_prefix("m") is some(digits) and codec.from_hex(digits)?.size == 16 {
      rest = rest.replace(word, "someone")
    }
  }

  rest
}

const sample_id = "m0668a13e09ec484e672fb4e8114c3841"

expect without_accounts("{sample_id}: made, by \"{sample_id}\";")
  == "someone: made, by \"someone\";"
