// Serial numbers, which have one spelling each, so that a machine can't be entered twice.

pub type Serial { spelling: Text }
pub Serial is Equal

pub Serial is Shown {
  fn text(self) -> Text { @spelling }
}

pub Serial is FromText {
  misfit = "must be 1 to 64 letters, digits, dashes, dots or underscores, and not start with a dot"

  fn read(text: Str) -> Serial? {
    if not (1 <= text.size <= 64) or text.starts_with(".") { return none }
    if not text.bytes.all(c => c.is_letter() or c.is_digit() or c is '-' | '.' | '_') {
      return none
    }

    Serial { spelling: text.upper_ascii() }
  }
}

expect Serial.read("ws-01a") == Serial.read("WS-01A")
expect Serial.read(each("", "WS 1", "..", "a/b", "é")) is none
