// Says why a mirror couldn't be loaded.

part of prefixfilter

// Paths are relative to the mirror.
pub type LoadError =
  | no_sources
  | bad_source_name(Text)
  | unreadable(io.Error)
  | empty(Text)  // This source has no dumps, or this dump has no sign of registry data.
  | not_rpsl(Place)
  | cut_short(Text)  // This dump stops in the middle of a line.

pub LoadError is Shown {
  fn text(self) -> Text {
    claim is_printable(result)

    printable(match self {
      :no_sources => "no sources were named"
      :bad_source_name(name) => "{name} isn't the name of one folder"
      :unreadable(error) => "can't read {error.unquoted()}"
      :empty(path) => "{path} has no registry data"
      :not_rpsl(place) => "{place} isn't RPSL text"
      :cut_short(path) => "{path} doesn't end with a line break, so it may have been cut short"
    })
  }
}

fn unreadable(path: Str, reason: FsError) -> LoadError { :unreadable(io.Error { path, reason }) }

// The failure for a call that the mirror gave no proper answer to. Each of the port's operations
// has its own type of answer, so this can't take the answer itself.
fn unanswered(path: Str, is_late: Bool, is_canceled: Bool) -> LoadError {
  unreadable(path, if is_late { :busy } else if is_canceled { :canceled } else { :other })
}
