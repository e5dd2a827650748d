// Splits a registry's dump into objects, in the syntax of RFC 2622. It works on bytes, since dumps
// mix Latin-1 and UTF-8 in their descriptions.

part rpsl_grammar

const byte_order_mark = "\u{feff}"

// Some mirrors mark a deleted object by renaming its class, as in `*xxte`.
const name_characters =
  ascii_set_where(c => c is 'a'..='z' | 'A'..='Z' | '0'..='9' | '-' | '_' | '*')

// The value is as it was written, with any comments and continuation lines.
type Attribute { name: [u8], value: [u8] }

// The first attribute's name is the object's class, and its value is the object's key.
pub type Object { pub readonly line_number: Int, attributes: List<Attribute> }

// A line that's neither an attribute, a continuation of one, a comment nor blank.
pub data NotRpsl { line_number: Int }

// Calls `visit` with each object in turn. One stray line fails the whole dump, since it may be part
// of a list of members, or the DEL in a journal that says the next object is gone.
pub fn each_object(dump: [u8], visit: fn(Object)) fails NotRpsl {
  text = dump.strip_prefix(byte_order_mark) else dump
  var object = Object { line_number: 0, attributes: [] }
  var line_number = 0, next = 0, value_start = 0
  for raw_line in text.split('\n') {
    start = next
    end = start + raw_line.size
    next = end + 1
    line_number += 1
    line = raw_line.trim_end()

    // Some registries end their dumps with EOF.
    if line.is_empty() or line == "EOF" {
      if not object.attributes.is_empty() { visit(object) }
      object.attributes.clear()
    } else if line[0] == '%' or line.trim_start().starts_with("#") {
      continue
    } else if line[0] is ' ' | '\t' | '+' {
      edit continued = object.attributes.last() else fail NotRpsl { line_number }
      continued.value = text[value_start..end]
    } else {
      colon = line.skip(0, name_characters)
      if colon == 0 or line.get(colon) != ':' { fail NotRpsl { line_number } }
      if object.attributes.is_empty() { object.line_number = line_number }
      value_start = start + colon + 1
      object.attributes.push(Attribute { name: line[..colon], value: text[value_start..end] })
    }
  }

  if not object.attributes.is_empty() { visit(object) }
}

pub fn Object.has_class(self, class: Str) -> Bool {
  claim result == @written().has_class(class)

  @attributes.first() is some(first) and first.name.equals_no_case_ascii(class)
}

// Returns the items of every attribute with this name. They're in upper case, since RPSL ignores
// case.
pub fn Object.items(self, name: Str) -> List<Text> {
  claim result == @written().items(name)

  var items = List<Text>()
  for at, attribute in @attributes {
    invariant items == @written().fields[..at].flat_map(field => field.items_if_named(name))

    if attribute.name.equals_no_case_ascii(name) { add_items(edit items, attribute.value) }
  }

  items
}

// Returns the item of an attribute that should have just one, or none if it has more or fewer.
pub fn Object.only_item(self, name: Str) -> Text? {
  claim every item: Text { (result == item) == (@written().items(name) == [item]) }

  var items = @items(name)
  if items.size == 1 { items.pop() } else { none }
}

fn add_items(edit items: List<Text>, value: [u8]) {
  claim items == old items + items_in(value)

  var is_continuation = false
  spec lines = value.parts('\n')
  for line in value.split('\n') {
    invariant _rest.remaining().size <= lines.size
      and _rest.remaining() == lines[lines.size - _rest.remaining().size..]
    invariant is_continuation == (_rest.remaining().size < lines.size)
    invariant if is_continuation {
      items
        == old items
          + items_on(lines[0])
          + lines[1..lines.size - _rest.remaining().size].flat_map(continued_items)
    } else {
      items == old items
    }

    if is_continuation and line.starts_with("%") { continue }

    // A continuation line's first character only marks it as one.
    content = if is_continuation and line.starts_with("+") { line[1..] } else { line }
    is_continuation = true
    add_line(edit items, content)
  }
}

fn add_line(edit items: List<Text>, line: [u8]) {
  claim items == old items + items_on(line)

  words = line.cut('#').0.split_where(c => c == ',' or c.is_space())
  for at, word in words {
    invariant items
      == old items + words[..at].filter(it => it.size > 0).map(it => in_upper_case(it))

    if not word.is_empty() {
      item = word.utf8_lossy().upper_ascii()
      prove item == in_upper_case(word)
      items.push(item)
    }
  }
}
