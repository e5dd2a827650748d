// A program that uses the package. It saves one customer's filter, and reports what's wrong with
// their sets.

import cli
import grants
import prefixfilter { Mirror, MirrorFolder, Output, OutputFile }

// Builds the prefix filter for SET from these sources, the most trusted first.
data Options {
  set: Text,
  sources: List<Text>,
  mirror: cli.File,  // the folder that has a folder for each source
  out: cli.File,     // the folder to save SET.conf in
}

Options is cli.Cli { set as "SET", sources as "SOURCE" }

fn main() -> u8 {
  options = cli.read<Options>("demo") catch e { return cli.report(e) }
  mirror = MirrorFolder.new(grants.readable(options.mirror.path()))
  folder = grants.writable(options.out.path(), new_files: :default)
  with Mirror = mirror, Output = OutputFile.new(folder, "{options.set}.conf") {
    for line in save_filter(options.set, options.sources.map(name => name[..])) {
      Console.print(line)
    }
  }

  0
}

// Returns a line for each thing that the operator should look into.
fn save_filter(set: Str, sources: [Str]) -> List<Text> {
  registry = prefixfilter.load(sources)
  expansion = registry.expand(set)
  prefixfilter.write(expansion.filter, set)
  var report: List<Text> = registry.skipped.map(place => "skipped the object at {place}")
  for problem in expansion.problems { report.push("{problem}") }
  report
}
