// Helps to prove that the reader follows the grammar.

part of rpsl

spec fn Object.is_open_in(self, reading: Reading) -> Bool {
  if @attributes.size == 0 { reading.open is none } else { reading.open == @written() }
}

proof fn a_line_adds_its_items(value: [u8], line: [u8]) {
  require not line.has('\n')
  claim items_in(value + ['\n'] + line) == items_in(value) + continued_items(line)
}

proof fn a_comment_has_no_items(line: [u8]) {
  require kind_of(line) == :comment
  claim continued_items(line).size == 0

  if line[0] != '%' {
    at = line.trim_end().size - line.trim_end().trim_start().size
    prove at < line.size and line[at] == '#' and every i in 0..at { line[i].is_space() }
    spaces_have_no_words(line[..at])
  }
}

proof fn spaces_have_no_words(spaces: [u8]) {
  require every c in spaces { c.is_space() }
  decreases spaces.size
  claim every word in spaces.split_where(c => c == ',' or c.is_space()) { word.size == 0 }

  if spaces.size > 0 { spaces_have_no_words(spaces[1..]) }
}

proof fn ended_objects_stay(lines: [[u8]], count: Int) {
  require 0 <= count <= lines.size
  decreases lines.size
  claim if reading_of(lines) is some(whole) {
    reading_of(lines[..count]) is some(part) and part.ended.is_prefix_of(whole.ended)
  }

  if count < lines.size { ended_objects_stay(lines[..lines.size - 1], count) }
}

// Whether `at` is just past the text's first `count` lines and their line breaks.
spec fn starts_line(text: [u8], at: Int, count: Int) -> Bool {
  lines = text.parts('\n')
  if 0 <= at <= text.size {
    0 <= count < lines.size
      and lines[count..] == text[at..].parts('\n')
      and (at == 0 or text[at - 1] == '\n')
  } else {
    at == text.size + 1 and count == lines.size
  }
}

proof fn the_next_line(text: [u8], start: Int, count: Int, end: Int) {
  require 0 <= start <= text.size, starts_line(text, start, count)
  require end == start + text[start..].find_or_end('\n')
  claim text.parts('\n')[count] == text[start..end] and not text[start..end].has('\n')
  claim starts_line(text, end + 1, count + 1)
}
