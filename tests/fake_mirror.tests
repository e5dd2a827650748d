// Importers mix text that they put with objects that they add one by one.

import prefixfilter { Mirror, UnknownSet }
import tasks
import ./helpers { listed, skipped }

with prefixfilter

// Returns the set's entries, and expects that nothing is wrong with it or with the mirror.
fn clean_filter_for(set: Str) -> Text {
  registry = prefixfilter.load(["RIPE"])
  expansion = registry.expand(set)
  expect registry.skipped.is_empty() and expansion.problems.is_empty()
  listed(expansion.filter)
}

test "text in objects.db and an added route leave each other alone, in either order" {
  is_route_first = each(false, true)
  if is_route_first { Mirror.add_route("RIPE", "192.0.2.0/24", "AS1") }
  Mirror.put("RIPE", "objects.db", "as-set: AS-A\nmembers: AS1")
  if not is_route_first { Mirror.add_route("RIPE", "192.0.2.0/24", "AS1") }
  expect clean_filter_for("AS-A") == "192.0.2.0/24"

  Mirror.put("RIPE", "objects.db", "as-set: AS-B\nmembers: AS1")
  expect clean_filter_for("AS-A") fails UnknownSet { name: "AS-A" }
  expect clean_filter_for("AS-B") == "192.0.2.0/24"
}

test "the added objects' dump gets as many pluses as it needs to have a free name" {
  Mirror.put("RIPE", "objects.db", "# a")
  Mirror.put("RIPE", "objects.db+", "# b")
  Mirror.add_route("RIPE", "10.1.0.0/8", "AS1")
  expect skipped(prefixfilter.load(["RIPE"])) == ["RIPE/objects.db++:1"]
}

test "the fake mirror ends a last line that a test left open" {
  Mirror.put("RIPE", "ripe.db", "as-set: AS-A")
  expect prefixfilter.load(["RIPE"]).expand("AS-A").sets == ["AS-A"]
}

const file_names: List<Text> = ["a.db", "objects.db", "z.db"]

type Choice = Int where 0 <= it < 8

// `put_over` takes a name from the mirror's own listing, so no name is safe for the fake to keep.
type Step = put(Choice) | put_over(Choice) | add_set | add_route

fn listed_files() -> List<Text> {
  :ok(files) = Mirror.list("RIPE") else panic("the source exists")
  files
}

fn put_set(edit last_put: Map<Text, Int>, file: Str, n: Int) {
  Mirror.put("RIPE", file, "as-set: AS-{n}")
  last_put[file] = n
}

// Each step registers something of its own: the set AS-n, or a route from AS1.
test "the mirror has every added object, and the last text put under each name" (steps: [Step; 8]) {
  Mirror.add_set("RIPE", "AS-ROUTES", ["AS1"])
  Mirror.add_route("RIPE", "9.0.0.0/16", "AS1")
  var routes: List<Text> = ["9.0.0.0/16"], added_sets = Set<Int>(), last_put = Map<Text, Int>()
  for n, step in steps {
    match step {
      :put(choice) => put_set(edit last_put, file_names[choice % file_names.size], n)
      :put_over(choice) => put_set(edit last_put, listed_files()[choice % listed_files().size], n)
      :add_set => {
        Mirror.add_set("RIPE", "AS-{n}", [])
        added_sets.add(n)
      }
      :add_route => {
        routes.push("10.{2 * n}.0.0/16")
        Mirror.add_route("RIPE", "10.{2 * n}.0.0/16", "AS1")
      }
    }
  }

  expect clean_filter_for("AS-ROUTES") == routes.join(" ")
  for n in 0..steps.size {
    if added_sets.has(n) or last_put.values().has(n) {
      expect clean_filter_for("AS-{n}").is_empty()
    } else {
      expect clean_filter_for("AS-{n}") fails UnknownSet { .. }
    }
  }

  for file, n in last_put {
    expect Mirror.read("RIPE", file) is :ok(dump) and dump == "as-set: AS-{n}\n"
  }
}

test "tasks that put and add at the same time lose nothing" {
  simulate(only: [], () => {
    _ = tasks.map([0, 2, 4], n => {
      Mirror.add_route("RIPE", "10.{n}.0.0/16", "AS1")
      Mirror.put("RIPE", "objects.db", "as-set: AS-A\nmembers: AS1")
    })
  })

  expect clean_filter_for("AS-A") == "10.0.0.0/16 10.2.0.0/16 10.4.0.0/16"
}
