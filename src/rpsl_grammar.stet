// Says which objects a dump holds. Only claims use this, so it goes for plainness and not for
// speed.

part of rpsl

// An attribute, with the items from all of its lines.
pub spec data Field { name: [u8], items: [[u8]] }

// An object, as it's written.
pub spec data Paragraph { line_number: Int, fields: [Field] }

pub spec fn Paragraph.has_class(self, class: [u8]) -> Bool {
  @fields.size > 0 and @fields[0].name.equals_no_case_ascii(class)
}

spec fn Paragraph.starts_with_class(self) -> Bool {
  @fields.size > 0 and names_class(@fields[0].name)
}

pub spec fn Paragraph.has_one_class(self) -> Bool {
  @fields.size > 0 and every at, field in @fields { names_class(field.name) == (at == 0) }
}

// The mark of a deleted object counts as a class.
spec fn names_class(name: [u8]) -> Bool {
  name.starts_with("*xx") or any class in classes { name.equals_no_case_ascii(class) }
}

pub spec fn Paragraph.items(self, name: [u8]) -> [[u8]] {
  @fields.flat_map(field => field.items_if_named(name))
}

spec fn Field.items_if_named(self, name: [u8]) -> [[u8]] {
  if @name.equals_no_case_ascii(name) { @items } else { [] }
}

spec type LineKind = gap | comment | continuation | attribute | stray

spec fn kind_of(line: [u8]) -> LineKind {
  if line.trim_end().size == 0 or line.trim_end() == "EOF" { return :gap }
  if line[0] == '%' or line.trim_end().trim_start().starts_with("#") { return :comment }
  if line[0] is ' ' | '\t' | '+' { return :continuation }
  if line.has(':') and is_name(line[..line.find_or_end(':')]) { :attribute } else { :stray }
}

spec fn is_name(name: [u8]) -> Bool {
  name.size > 0 and every c in name { c.is_letter() or c.is_digit() or c is '-' | '_' | '*' }
}

// What some lines hold: the objects that have ended, and the one that the next line may add to.
spec data Reading { ended: [Paragraph], open: Paragraph? }

spec fn Reading.objects(self) -> [Paragraph] {
  if @open is some(last) { @ended + [last] } else { @ended }
}

// Returns none if the line can't come next.
spec fn Reading.after(self, line: [u8], line_number: Int) -> Reading? {
  match kind_of(line) {
    :gap => Reading { ended: @objects(), open: none }
    :comment => self
    :continuation => {
      object = try @open
      last = try object.fields.last()
      longer = Field { ..last, items: last.items + continued_items(line) }
      Reading {
        ..self,
        open: Paragraph { ..object, fields: object.fields[..object.fields.size - 1] + [longer] },
      }
    }
    :attribute => {
      object = @open else Paragraph { line_number, fields: [] }
      colon = line.find_or_end(':')
      field = Field { name: line[..colon], items: items_on(line[colon + 1..]) }
      Reading { ..self, open: Paragraph { ..object, fields: object.fields + [field] } }
    }
    :stray => none
  }
}

spec fn reading_of(lines: [[u8]]) -> Reading? {
  line = lines.last() else return Reading { ended: [], open: none }
  (try reading_of(lines[..lines.size - 1])).after(line, lines.size)
}

// The objects in a dump, or none if it isn't RPSL.
pub spec fn objects_in(dump: [u8]) -> [Paragraph]? {
  if dump.has(0) or dump.cut('\n').0.trim_end().has('\r') { return none }
  text = dump.strip_prefix("\u{feff}") else dump
  (try reading_of(text.parts('\n'))).objects()
}

// Whether the dump has a comment line, the line EOF, or an object that starts with a class.
pub spec fn shows_registry_data(dump: [u8]) -> Bool {
  text = dump.strip_prefix("\u{feff}") else dump
  (any line in text.parts('\n') { kind_of(line) == :comment or line.trim_end() == "EOF" })
    or any object in objects_in(dump) else [] { object.starts_with_class() }
}

// The items before any comment, in upper case.
spec fn items_on(line: [u8]) -> [[u8]] {
  words = line.cut('#').0.split_where(c => c == ',' or c.is_space())
  words.filter(word => word.size > 0).map(word => in_upper_case(word))
}

spec fn in_upper_case(word: [u8]) -> [u8] { word.utf8_lossy().bytes.map(c => c.upper_ascii()) }

// What a line adds to the attribute above it.
spec fn continued_items(line: [u8]) -> [[u8]] {
  if line.starts_with("%") {
    []
  } else if line.starts_with("+") {
    items_on(line[1..])
  } else {
    items_on(line)
  }
}

spec fn items_in(value: [u8]) -> [[u8]] {
  lines = value.parts('\n')
  items_on(lines[0]) + lines[1..].flat_map(continued_items)
}

pub spec fn Object.written(self) -> Paragraph {
  Paragraph {
    line_number: @line_number,
    fields: @attributes.map(it => Field { name: it.name, items: items_in(it.value) }),
  }
}
