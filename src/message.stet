// Keeps messages safe to log, since they repeat names that anyone may have chosen.

import printf

// Whether the text has no control character, nor anything else that could start a line in a log or
// change what a terminal shows.
pub spec fn is_printable(text: Str) -> Bool {
  every c in text.chars.remaining() { not c.is_unsafe_to_print() }
}

// Returns the message with U+FFFD in place of each such character.
pub fn printable(message: Str) -> Text {
  claim is_printable(result)

  printf.replace_control_chars(message)
}
