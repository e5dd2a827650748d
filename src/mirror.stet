// Reaches a mirror, which has a folder of dumps for each source.

part of prefixfilter

pub port Mirror {
  // Returns the names of the files in a source's folder.
  list(source_name: Str) readonly within forever -> ok(List<Text>) | failed(FsError)
  read(source_name: Str, file: Str) readonly within forever -> ok(List<u8>) | failed(FsError)
}

// A mirror on disk. It can reach nothing outside its folder, even through a symbolic link.
pub type MirrorFolder { folder: grants.Readable }

pub fn MirrorFolder.new(take folder: grants.Readable) -> MirrorFolder { MirrorFolder { folder } }

pub MirrorFolder is Mirror {
  fn list(self, source_name: Str) -> Mirror.list uses files.read {
    claim before grants.Readable.list_names(_, name) { name == source_name }
    claim before grants.Readable.stat(_, path) {
      any grants.Readable.list_names(_, _) returned names {
        any name in names { path == source_name + "/" + name }
      }
    }

    claim never uses files except [grants.Readable.list_names, grants.Readable.stat]
    claim if result is :ok(files) {
      any grants.Readable.list_names(_, _) returned names {
        are_files_among(files, names, source_name)
      }
    }

    claim if result is not :ok(_) {
      grants.Readable.list_names failed _ or grants.Readable.stat failed _
    }

    // `Readable.list` would drop a name that can't be looked up. Here it stays, and fails its read.
    names = @folder.list_names(source_name) catch e { return :failed(e.reason) }
    var files = List<Text>()
    for at, name in names {
      invariant are_files_among(files, names[..at], source_name)

      stat = @folder.stat("{source_name}/{name}") catch e { return :failed(e.reason) }
      if stat?.kind != :folder { files.push(name) }
    }

    :ok(files)
  }

  fn read(self, source_name: Str, file: Str) -> Mirror.read uses files.read {
    claim before grants.Readable.read(_, name) { name == source_name + "/" + file }
    claim never uses files except [grants.Readable.read]
    claim if result is :ok(dump) { grants.Readable.read returned dump }
    claim if result is not :ok(_) { grants.Readable.read failed _ }

    :ok(@folder.read("{source_name}/{file}") catch e { return :failed(e.reason) })
  }
}

// Whether `files` is the names in the source's folder, without those that the disk said are
// folders.
spec fn are_files_among(files: [Text], names: [Text], source_name: Str) -> Bool {
  (every file in files {
    names.has(file) and was_looked_up(source_name, file, is_folder: false)
  })
    and every name in names {
      files.has(name) or was_looked_up(source_name, name, is_folder: true)
    }
}

spec fn was_looked_up(source_name: Str, name: Text, is_folder: Bool) -> Bool {
  any grants.Readable.stat(_, path) returned found {
    path == source_name + "/" + name and (found is some(stat) and stat.kind == :folder) == is_folder
  }
}
