// Writes a filter as prefix-list commands, in the syntax of Cisco IOS and FRR.

part of filter

pub data BadListName { name: Text }

pub BadListName is Shown {
  fn text(self) -> Text {
    claim is_printable(result)

    printable("a list's name needs letters, digits or -_.: and nothing else: {@name}")
  }
}

// A space or a line break in a name would let it add to a command, or start another.
const name_characters =
  ascii_set_where(c => c is 'a'..='z' | 'A'..='Z' | '0'..='9' | '-' | '_' | '.' | ':')

// Returns the commands that replace a router's IPv4 and IPv6 lists of this name with the filter.
pub fn Filter.commands(self, list_name: Str) -> Text fails BadListName {
  claim succeeds
    == (list_name.size > 0 and every c in list_name.bytes {
      c.is_letter() or c.is_digit() or c is '-' | '_' | '.' | ':'
    })

  claim if succeeds {
    result
      == replacing("ip prefix-list " + list_name, @ipv4, "0.0.0.0/0 le 32")
        + replacing("ipv6 prefix-list " + list_name, @ipv6, "::/0 le 128")
  }

  if list_name.is_empty() or list_name.skip(0, name_characters) < list_name.size {
    fail BadListName { name: list_name }
  }

  list_commands("ip prefix-list {list_name}", @ipv4, everything: "0.0.0.0/0 le 32")
    + list_commands("ipv6 prefix-list {list_name}", @ipv6, everything: "::/0 le 128")
}

fn list_commands(list: Str, entries: [Entry], everything: Str) -> Text {
  claim result == replacing(list, entries, everything)

  var commands = "no {list}\n"
  for entry in entries {
    commands.add("{list} permit {entry.prefix}{length_range(entry)}\n")
  }

  // A list with no lines doesn't exist, and some routers then permit every route.
  if entries.is_empty() { commands.add("{list} deny {everything}\n") }
  commands
}

// Routers refuse a `ge` or an `le` that's equal to the prefix's own length.
fn length_range(entry: Entry) -> Text {
  claim result == range_words(entry)

  if entry.min_length > entry.prefix.length {
    return " ge {entry.min_length} le {entry.max_length}"
  }

  if entry.max_length > entry.prefix.length { " le {entry.max_length}" } else { "" }
}

// The commands that empty a list, and then permit each entry, or deny everything if there are none.
spec fn replacing(list: [u8], entries: [Entry], everything: [u8]) -> [u8] {
  "no "
    + list
    + "\n"
    + if entries.size == 0 {
      list + " deny " + everything + "\n"
    } else {
      entries.flat_map(entry => permitting(list, entry))
    }
}

spec fn permitting(list: [u8], entry: Entry) -> [u8] {
  list + " permit " + entry.prefix.text() + range_words(entry) + "\n"
}

// Each end of the range is written unless it's the prefix's own length.
spec fn range_words(entry: Entry) -> [u8] {
  own = entry.prefix.length
  (if entry.min_length == own { "" } else { " ge " + signed_decimal(entry.min_length) })
    + (if entry.max_length == own { "" } else { " le " + signed_decimal(entry.max_length) })
}
