// Splits a registry's dump into objects, in the syntax of RFC 2622. It works on bytes, since dumps
// mix Latin-1 and UTF-8 in their descriptions.

part rpsl_grammar, rpsl_lemmas

const byte_order_mark = "\u{feff}"

// Some mirrors mark a deleted object by renaming its class, as in `*xxte`.
const name_characters =
  ascii_set_where(c => c is 'a'..='z' | 'A'..='Z' | '0'..='9' | '-' | '_' | '*')

// The classes of RFC 2622, 2725, 2726 and 4012, and those that the regional registries add.
const classes: List<Text> = [
  "route", "route6", "aut-num", "as-set", "route-set", "as-block", "dictionary", "domain",
  "filter-set", "inet-rtr", "inet6num", "inetnum", "irt", "key-cert", "mntner", "organisation",
  "peering-set", "person", "poem", "poetic-form", "repository", "role", "rtr-set",
]

// The value is as it was written, with any comments and continuation lines.
type Attribute { name: [u8], value: [u8] }

// The first attribute's name is the object's class, and its value is the object's key.
pub type Object { pub readonly line_number: Int, attributes: List<Attribute> }

// A line that has a zero byte, a first line with a CR in the middle, or a line that's neither an
// attribute, a continuation of one, a comment, `EOF` nor blank.
pub data NotRpsl { line_number: Int }

// Reads a dump's objects in turn. `object` is the latest, and `count` is how many there have been.
pub type Reader {
  text: [u8],
  next: Size = 0,
  line_number: Size = 0,
  pub readonly count: Size = 0,
  pub readonly object: Object = Object { line_number: 0, attributes: [] },
}
  claim starts_line(@text, @next, @line_number)
  claim reading_of(@text.parts('\n')[..@line_number]) is some(reading)
    and reading.objects().size == @count
    and (reading.open is none or @next > @text.size)

// Fails if the dump has a zero byte, as a crash or an unfinished download leaves in place of text.
// It also fails if the dump's lines end in CR alone, since all of it could then pass for one
// comment. The first line decides, so that a stray CR in somebody's remarks can't fail the dump.
pub fn Reader.new(dump: [u8]) -> Reader fails NotRpsl {
  claim if fails { objects_in(dump) is none }
  claim if succeeds { result.objects() == objects_in(dump) and result.count == 0 }

  if dump.find(0) is some(at) {
    fail NotRpsl { line_number: dump[..at].count(c => c == '\n') + 1 }
  }

  if dump.cut('\n').0.trim_end().has('\r') { fail NotRpsl { line_number: 1 } }
  Reader { text: dump.strip_prefix(byte_order_mark) else dump }
}

// All of the dump's objects, whether or not they've been read yet.
pub spec fn Reader.objects(self) -> [Paragraph]? { (try reading_of(@text.parts('\n'))).objects() }

// Moves to the next object, or returns false if there are no more. One stray line fails the whole
// dump, since it may be part of a list of members, or the DEL in a journal that says the next
// object is gone.
pub fn Reader.advance(edit self) -> Bool fails NotRpsl {
  claim @objects() == (old self).objects()
  claim if fails { @objects() is none }
  claim if succeeds and result { @count == old @count + 1 }
  claim if succeeds and result and @objects() is some(objects) {
    objects.get(old @count) == @object.written()
  }

  claim if succeeds and not result { @objects() is some(objects) and objects.size == old @count }

  text = @text
  spec lines = text.parts('\n')
  var next = @next, line_number = @line_number, value_start = 0
  @object.attributes.clear()
  while next <= text.size {
    invariant starts_line(text, next, line_number)
    invariant reading_of(lines[..line_number]) is some(reading)
      and reading.objects().size == @count + min(@object.attributes.size, 1)
      and (@object.is_open_in(reading) or @object.attributes.size == 0 and next > text.size)
    invariant if @object.attributes.last() is some(last) {
      0 <= value_start < next and items_in(text[value_start..next - 1]) == items_in(last.value)
    }

    start = next
    end = start + text[start..].find_or_end('\n')
    proof the_next_line(text, start, line_number, end)
    next = end + 1
    line_number += 1
    raw_line = text[start..end]
    line = raw_line.trim_end()
    prove lines[..line_number][..line_number - 1] == lines[..line_number - 1]
    proof ended_objects_stay(lines, line_number)
    prove if not @object.attributes.is_empty() {
      items_in(text[value_start..end])
        == items_in(text[value_start..start - 1]) + continued_items(raw_line)
    } by {
      prove text[value_start..end] == text[value_start..start - 1] + ['\n'] + raw_line
      a_line_adds_its_items(text[value_start..start - 1], raw_line)
    }

    // Some registries end their dumps with EOF.
    if line.is_empty() or line == "EOF" {
      prove kind_of(raw_line) == :gap
      if not @object.attributes.is_empty() { break }
    } else if is_comment(line) {
      prove kind_of(raw_line) == :comment
      proof a_comment_has_no_items(raw_line)
    } else if line[0] is ' ' | '\t' | '+' {
      prove kind_of(raw_line) == :continuation
      edit continued = @object.attributes.last() else fail NotRpsl { line_number }
      continued.value = text[value_start..end]
    } else {
      colon = raw_line.skip(0, name_characters)
      if colon == 0 or raw_line.get(colon) != ':' { fail NotRpsl { line_number } }
      prove kind_of(raw_line) == :attribute and colon == raw_line.find_or_end(':')
      if @object.attributes.is_empty() { @object.line_number = line_number }
      value_start = start + colon + 1
      prove text[value_start..end] == raw_line[colon + 1..]
      proof parts_one(text[value_start..end], '\n')
      prove items_in(text[value_start..end]) == items_on(raw_line[colon + 1..])
      @object.attributes.push(Attribute { name: raw_line[..colon], value: text[value_start..end] })
    }
  }

  (@next, @line_number) = (next, line_number)
  if @object.attributes.is_empty() { return false }
  @count += 1
  true
}

fn is_comment(line: [u8]) -> Bool { line.starts_with("%") or line.trim_start().starts_with("#") }

// Tells a registry's dump from what a failed download leaves, such as `404: Not Found`, which also
// has RPSL's syntax. It stops at the first object of a known class.
pub fn has_registry_data(dump: [u8]) -> Bool fails NotRpsl {
  claim if objects_in(dump) is not none { succeeds and result == shows_registry_data(dump) }

  var reader = Reader.new(dump)
  loop {
    invariant if objects_in(dump) is some(objects) {
      reader.count <= objects.size
        and every at in 0..reader.count { not objects[at].starts_with_class() }
    }

    if not reader.advance() { break }
    if reader.object.starts_with_class() { return true }
  }

  has_comment_or_eof(dump.strip_prefix(byte_order_mark) else dump)
}

fn has_comment_or_eof(text: [u8]) -> Bool {
  claim result
    == any line in text.parts('\n') { kind_of(line) == :comment or line.trim_end() == "EOF" }

  text.split('\n').any(line => is_comment(line.trim_end()) or line.trim_end() == "EOF")
}

pub fn Object.has_class(self, class: Str) -> Bool {
  claim result == @written().has_class(class)

  @attributes.first() is some(first) and first.name.equals_no_case_ascii(class)
}

// Whether the first attribute names a class, and no other does. If not, a blank line has probably
// been added or lost, and this is the tail of an object or two of them run together.
pub fn Object.has_one_class(self) -> Bool {
  claim result == @written().has_one_class()

  @starts_with_class() and not @attributes[1..].any(attribute => is_class(attribute.name))
}

fn Object.starts_with_class(self) -> Bool {
  claim result == @written().starts_with_class()

  @attributes.first() is some(first) and is_class(first.name)
}

fn is_class(name: [u8]) -> Bool {
  claim result == names_class(name)

  name.starts_with("*xx") or classes.any(class => name.equals_no_case_ascii(class))
}

// Returns the items of every attribute with this name. They're in upper case, since RPSL ignores
// case.
pub fn Object.items(self, name: Str) -> List<Text> {
  claim result == @written().items(name)

  var items = List<Text>()
  for attribute in @attributes {
    if attribute.name.equals_no_case_ascii(name) { add_items(edit items, attribute.value) }
  }

  items
}

// Returns the item of an attribute that should have just one, or none if it has more or fewer.
pub fn Object.only_item(self, name: Str) -> Text? {
  claim every item: Text { (result == item) == (@written().items(name) == [item]) }

  var items = @items(name)
  if items.size == 1 { items.pop() } else { none }
}

fn add_items(edit items: List<Text>, value: [u8]) {
  claim items == old items + items_in(value)

  var is_continuation = false
  spec lines = value.parts('\n')
  for line in value.split('\n') {
    invariant is_continuation == (_rest.remaining().size < lines.size)
    invariant if is_continuation {
      items
        == old items
          + items_on(lines[0])
          + lines[1..lines.size - _rest.remaining().size].flat_map(continued_items)
    } else {
      items == old items
    }

    if is_continuation and line.starts_with("%") { continue }

    // A continuation line's first character only marks it as one.
    content = if is_continuation and line.starts_with("+") { line[1..] } else { line }
    is_continuation = true
    add_line(edit items, content)
  }
}

fn add_line(edit items: List<Text>, line: [u8]) {
  claim items == old items + items_on(line)

  words = line.cut('#').0.split_where(c => c == ',' or c.is_space())
  for at, word in words {
    invariant items
      == old items + words[..at].filter(it => it.size > 0).map(it => in_upper_case(it))

    if not word.is_empty() {
      item = word.utf8_lossy().upper_ascii()
      prove item == in_upper_case(word)
      items.push(item)
    }
  }
}
