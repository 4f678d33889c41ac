#!/bin/sh
# Times `sort_by_parts` on 100 million records, beside one sort for each part and a sort by the first
# part alone. Its arguments are loads from bench/loads.stet.
#
# The program is kept here so that `stet prove` doesn't go through the sort for five more keys.
set -e

mkdir -p tmp/compare
cat > tmp/compare/main.stet <<'END'
import parallel
import samplesort { sort, sort_by_parts }

import /bench/loads { Load }

const count = 100_000_000

data Record { a: Int, b: Int, c: Int, id: Int }
type Method = whole | each_part | first_part

fn time(method: Method, load: Load) -> Duration {
  var records = parallel.filled_by(count, id => {
    [a, b, c] = load.parts_of(id, count)
    Record { a, b, c, id }
  })

  start = Clock.monotonic()
  match (method, load.part_count) {
    (:whole, 2) => _ = sort_by_parts(edit records, record => [record.a, record.b])
    (:whole, 3) => _ = sort_by_parts(edit records, record => [record.a, record.b, record.c])
    (:whole, _) => panic("only loads of two or three parts are compared")
    (:each_part, part_count) => {
      if part_count == 3 { _ = sort(edit records, record => record.c) }
      _ = sort(edit records, record => record.b)
      _ = sort(edit records, record => record.a)
    }
    (:first_part, _) => _ = sort(edit records, record => record.a)
  }

  Clock.monotonic() - start
}

fn main() {
  for name in Env.args() {
    load = Load.from_name(name) else panic("no such load")
    var times = List.filled(3, List<Int>())
    for _ in 0..3 {
      for method in Method.all { times[Int(method)].push(time(method, load).ms()) }
    }

    for method in Method.all {
      Console.print("{load.name}, {method.name}: {times[Int(method)].sorted()[1]} ms")
    }
  }
}
END
stet build tmp/compare/main.stet -o tmp/compare/compare
tmp/compare/compare "$@"
