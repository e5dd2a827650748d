import file_details
import sim
import system { FakeDisk }
import /tests/helpers { cidr }

fn one_route() -> Filter { Filter.of([cidr("192.0.2.0/24")]) }

test "the filter's commands are saved" with prefixfilter {
  write(one_route(), "CUST")
  expect Output.text == one_route().commands("CUST")
}

test "nothing is saved under a bad list name" with prefixfilter {
  expect write(one_route(), "A B") fails BadListName { .. }
  expect Output.text is none
}

test "a save with no answer isn't taken for done" with prefixfilter {
  Output.save.answer_next(each(:timed_out, :malformed))
  expect write(one_route(), "CUST") fails NoAnswer {}
}

fn disk_with_filters() -> FakeDisk {
  var disk = FakeDisk.new()
  disk.write_file("filters/cust.conf", "old")
  disk.write_file("filters/other.conf", "other")
  disk
}

with Fs, Disk, FileInfo, FileControl = disk_with_filters()

fn write_to(name: Str) {
  with Output = OutputFile.new(grants.writable("filters"), name) { write(one_route(), "CUST") }
}

fn saved() -> Text { Fs.files["filters/cust.conf"].utf8_lossy() }

test "only the chosen file changes" {
  write_to("cust.conf")
  expect saved() == one_route().commands("CUST")
  expect Fs.files.size == 2 and Fs.files["filters/other.conf"].utf8_lossy() == "other"
}

test "a name can't lead out of the folder" {
  expect write_to(each("../cust.conf", "/tmp/cust.conf", "")) fails io.Error { .. }
  expect Fs.files == disk_with_filters().files
}

test "a symbolic link isn't written through" {
  file_details.make_symlink("other.conf", "filters/link.conf")
  expect write_to("link.conf") fails io.Error { .. }
  expect Fs.files == disk_with_filters().files
}

test "a folder that doesn't exist isn't made" {
  expect write_to("new/cust.conf") fails io.Error { .. }
  expect Fs.files == disk_with_filters().files
}

test "a crash or a failing disk leaves the old filter or the new one" {
  commands = one_route().commands("CUST")
  always(
    () => saved() == "old" or saved() == commands,
    () => {
      simulate(() => sim.with_crashes(() => {
        write_to("cust.conf") catch _ { return }
        expect saved() == commands
      }))

      Disk.restart(Sim.below(9))
    },
  )
}
