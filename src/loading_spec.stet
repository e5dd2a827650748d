// Says what a good mirror is, and what it means to have loaded all of one. Only claims use this.

part of prefixfilter

spec fn are_loaded(names: [Str], sources: [Source]) -> Bool {
  sources.size == names.size
    and every at, loaded in sources { loaded.name == names[at] and is_whole(loaded) }
}

// Whether the source has each dump that the mirror listed for it, in order of name, and holds just
// what they say.
spec fn is_whole(loaded: Source) -> Bool {
  (any Mirror.list(name) returned :ok(files) {
    name == loaded.name and are_dumps_among(loaded.dumps.map(dump => dump.file), files)
  })
    and (every dump in loaded.dumps { was_read(loaded.name, dump) })
    and source.holds_its_dumps(loaded)
}

spec fn are_dumps_among(dumps: [Text], files: [Text]) -> Bool {
  dumps.size > 0 and (every i in 1..dumps.size { dumps[i - 1] <= dumps[i] }) and every file: Text {
    dumps.has(file) == (files.has(file) and not is_passed_over(file))
  }
}

spec fn is_passed_over(file: Text) -> Bool {
  file.size > 0 and file[0] == '.' or file.ends_with("CURRENTSERIAL")
}

spec fn was_read(source_name: Str, dump: source.Dump) -> Bool {
  dump.bytes.size > 0
    and rpsl.objects_in(dump.bytes) is not none
    and any Mirror.read(name, file) returned :ok(bytes) {
      name == source_name and file == dump.file and bytes == dump.bytes
    }
}

// Whether each listing so far had a dump in it, and each read gave a good one.
spec fn is_mirror_sound() -> Bool {
  (every Mirror.list(_) returned answer {
    answer is :ok(files) and any file in files { not is_passed_over(file) }
  }) and every Mirror.read(_, _) returned answer { answer is :ok(dump) and is_good_dump(dump) }
}

// Whether it's whole lines of RPSL text, with some sign that they came from a registry.
spec fn is_good_dump(dump: [u8]) -> Bool {
  (dump.last() == '\n' or dump.ends_with("\nEOF"))
    and rpsl.objects_in(dump) is not none
    and rpsl.shows_registry_data(dump)
}

// Whether a file that's been read has a route object for this prefix and origin.
spec fn was_registered(route: Route) -> Bool {
  any Mirror.read(_, _) returned :ok(dump) { source.has_route_object(dump, route) }
}
