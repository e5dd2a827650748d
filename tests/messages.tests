// Messages go to the operator's log, and much of what they repeat comes from other people.

import grants
import prefixfilter {
  BadListName, BadPolicyEntry, DamagedSet, ExcludedSet, Filter, LoadError, Member, Mirror, Output,
  OutputFile, OverCap, Place, Problem, Refusal, UnavailableSet, UnknownSet,
}
import system { FakeDisk }
import ./helpers { failure_of, problems }

with prefixfilter

test "an unknown name can't forge a line, and the failure still carries it" {
  control = each("\n", "\u{1b}")
  name = "AS-X{control}all is well"
  Mirror.add_set("RIPE", "AS-A", [])
  registry = prefixfilter.load(["RIPE"])
  expect registry.expand(name) fails UnknownSet { name: "AS-X{control}ALL IS WELL" }
  expect failure_of(() => registry.expand(name))
    == "no source has a set named AS-X\u{fffd}ALL IS WELL"
}

test "nor can a list's name that's refused" {
  name = "AS-X{each("\n", "\u{1b}")}all is well"
  expect prefixfilter.write(Filter.of([]), name) fails BadListName { name }
  expect failure_of(() => prefixfilter.write(Filter.of([]), name))
    == "a list's name needs letters, digits or -_.: and nothing else: AS-X\u{fffd}all is well"
}

// The C0 and C1 controls and DEL.
fn has_control(text: Str) -> Bool {
  text.char_list().any(c => Int(c) < 0x20 or 0x7f <= Int(c) <= 0x9f)
}

// Everything that the package gives a program to print.
type Message =
  | bad_list_name(BadListName)
  | bad_policy_entry(BadPolicyEntry)
  | damaged_set(DamagedSet)
  | excluded_set(ExcludedSet)
  | load_error(LoadError)
  | member(Member)
  | over_cap(OverCap)
  | place(Place)
  | problem(Problem)
  | refusal(Refusal)
  | unavailable_set(UnavailableSet)
  | unknown_set(UnknownSet)

fn Message.shown(self) -> Text {
  match self {
    :bad_list_name(it) => "{it}"
    :bad_policy_entry(it) => "{it}"
    :damaged_set(it) => "{it}"
    :excluded_set(it) => "{it}"
    :load_error(it) => "{it}"
    :member(it) => "{it}"
    :over_cap(it) => "{it}"
    :place(it) => "{it}"
    :problem(it) => "{it}"
    :refusal(it) => "{it}"
    :unavailable_set(it) => "{it}"
    :unknown_set(it) => "{it}"
  }
}

test "no message holds a control character, whatever its details" (messages: [Message; 12]) {
  for message in messages { expect not has_control(message.shown()) }
}

fn each_control() -> Str {
  each("\n", "\r", "\t", "\u{1b}", "\u{7f}", "\u{85}", "\u{9b}")
}

test "a control character in a source's or a dump's name gets into no message" {
  control = each_control()
  (source, file) = ("RI{control}PE", "a{control}.db")
  Mirror.put(source, file, "as-set: AS-A junk\n\nas-set: AS-B\nmembers: AS-A, RADB::AS-A")
  Mirror.add_set("RADB", "AS-A", [])
  registry = prefixfilter.load([source, "RADB"])
  expect registry.skipped == [Place { source, file, line_number: 1 }]
  expect "{registry.skipped[0]}" == "RI\u{fffd}PE/a\u{fffd}.db:1"
  expect problems(registry.expand("AS-B")).map(text => has_control(text)) == [false, false]
  for name in ["AS-A", "RADB::AS-A"] {
    expect failure_of(() => registry.expand(name)) is some(text) and not has_control(text)
  }

  Mirror.put(source, file, each("", "stray", "404: Not Found"))
  for name in [source, "{source}/", "{source}2"] {
    expect failure_of(() => prefixfilter.load([name])) is some(text) and not has_control(text)
  }
}

test "nor does one in the name of a file that can't be saved"
    with Fs, Disk, FileInfo, FileControl = FakeDisk.new() {
  Fs.write_file("filters/other.conf", "other")
  with Output = OutputFile.new(grants.writable("filters"), "new/{each_control()}.conf") {
    expect failure_of(() => prefixfilter.write(Filter.of([]), "CUST")) is some(text)
      and not has_control(text)
  }
}
