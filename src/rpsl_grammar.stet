// Says which objects a dump holds. Only claims use this, so it goes for plainness and not for
// speed.

part of rpsl

// An attribute, with the items from all of its lines.
pub spec data Field { name: [u8], items: [[u8]] }

// An object, as it's written.
pub spec data Paragraph { line_number: Int, fields: [Field] }

pub spec fn Paragraph.has_class(self, class: [u8]) -> Bool {
  @fields.size > 0 and @fields[0].name.equals_no_case_ascii(class)
}

pub spec fn Paragraph.items(self, name: [u8]) -> [[u8]] {
  @fields.flat_map(field => field.items_if_named(name))
}

spec fn Field.items_if_named(self, name: [u8]) -> [[u8]] {
  if @name.equals_no_case_ascii(name) { @items } else { [] }
}

// The items before any comment, in upper case.
spec fn items_on(line: [u8]) -> [[u8]] {
  words = line.cut('#').0.split_where(c => c == ',' or c.is_space())
  words.filter(word => word.size > 0).map(word => in_upper_case(word))
}

spec fn in_upper_case(word: [u8]) -> [u8] { word.utf8_lossy().bytes.map(c => c.upper_ascii()) }

// What a line adds to the attribute above it.
spec fn continued_items(line: [u8]) -> [[u8]] {
  if line.starts_with("%") {
    []
  } else if line.starts_with("+") {
    items_on(line[1..])
  } else {
    items_on(line)
  }
}

spec fn items_in(value: [u8]) -> [[u8]] {
  lines = value.parts('\n')
  items_on(lines[0]) + lines[1..].flat_map(continued_items)
}

pub spec fn Object.written(self) -> Paragraph {
  Paragraph {
    line_number: @line_number,
    fields: @attributes.map(it => Field { name: it.name, items: items_in(it.value) }),
  }
}
