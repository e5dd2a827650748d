// Says what a message may hold. Only claims use this.

// Whether the text has no control character, nor anything else that could start a line in a log or
// change what a terminal shows.
pub spec fn is_printable(text: Str) -> Bool {
  every c in text.chars.remaining() { not c.is_unsafe_to_print() }
}
