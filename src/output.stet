// Saves a filter to the one place that the caller chose.

part of prefixfilter

// The operation takes no path, so only its provider decides where a filter goes.
pub port Output {
  save(text: Str) keeps within forever -> saved | failed(io.Error)
}

// Saves the filter's commands. After `NoAnswer`, they may or may not have been saved.
pub fn write(finished: Filter, list_name: Str) fails BadListName | io.Error | NoAnswer uses Output {
  claim Output.save.calls.size <= 1
  claim before Output.save(text) {
    finished.commands(list_name) returns commands and text == commands
  }

  claim succeeds == (Output.save returned :saved)
  claim if finished.commands(list_name) succeeds { Output.save called }

  match Output.save(finished.commands(list_name)) {
    :saved => {}
    :failed(error) => fail error
    :timed_out | :canceled | :malformed => fail NoAnswer {}
  }
}

// One file in a folder on disk. A save replaces it atomically, so a router never loads half a
// filter.
pub type OutputFile { folder: grants.Writable, name: Text }

pub fn OutputFile.new(take folder: grants.Writable, name: Str) -> OutputFile {
  claim result.name == name

  OutputFile { folder: folder.restrict_to([name]), name }
}

pub OutputFile is Output {
  fn save(self, text: Str) -> Output.save uses files {
    claim before grants.Writable.save(_, name, data) { name == @name and data == text.bytes }
    claim never uses files except [grants.Writable.save]
    claim grants.Writable.save called
    claim (result is :saved) == (grants.Writable.save returned _)

    @folder.save(@name, text) catch e { return :failed(e) }
    :saved
  }
}
