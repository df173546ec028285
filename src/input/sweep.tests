fn points_of(text: Str) -> List<(Text?, Scenario)> {
  var sweep = Sweep.read(text), points = List<(Text?, Scenario)>()
  sweep.each_point((point, scenario) => points.push((point.label(), scenario)))
  expect points.size == sweep.point_count and points[0].1 == sweep.first
  points
}

type Few = Int where 1 <= it <= 3

test "each point is the scenario with its values written in, and the first vary is slowest" (
  length_count: Few,
  name_count: Few,
  size_count: Few,
) {
  lengths = ["5km", "1km", "5km"][..length_count]
  names = ["B", "$size", "vary"][..name_count]
  sizes = ["64B", "1kB", "3bits"][..size_count]
  var expected = List<(Text?, Scenario)>()
  for length in lengths {
    for name in names {
      for size in sizes {
        scenario = parser.parse(
          "cable {length}\nduration 1s\nstation A at 0\nstation {name} at 50%\n"
            + "station C at {length}\nsend {size} from A to {name}"
        )

        expected.push(("with L={length} l={name} size={size}", scenario))
      }
    }
  }

  expect expected == points_of("""
    cable $L
    vary L {lengths.join(" ")}
    duration 1s
    station A at 0
    station $l at 50%
    vary l {names.join(" ")}  # Case matters.
    station C at $L
    send $size from A to $l
    vary size {sizes.join(" ")}
    """)
}

const two_stations = "cable 1km\nduration 1s\nstation A at 0\nstation B at 1km\n"

test "without vary there's one point, and a $word stays as written" {
  text = two_stations + "station $C at 5m"
  expect points_of(text) == [(none, parser.parse(text))]
}

test "only a whole word that a vary names is replaced" {
  name = each("$", "$$x", "$xx", "$X", "$x,", "a$x", "x")
  scenario = Sweep.read(two_stations + "vary x 5m\nstation {name} at $x").first
  expect scenario.name(2) == name
}

// Returns what's wrong with some lines that are added to a good scenario.
fn mistake_in(lines: Str) -> (Int?, Text) {
  _ = Sweep.read(two_stations + lines) catch e { return (e.line, e.message) }
  (none, "no mistake")
}

test mistake_in {
  "vary"                        => (5, "expected 'vary NAME VALUE...'")
  "vary x # 1\ngap $x"          => (5, "expected 'vary NAME VALUE...'")
  "vary x1 0\ngap $x1"          => (5, "expected a name of ASCII letters, but found 'x1'")
  "vary $x 0\ngap $x"           => (5, "expected a name of ASCII letters, but found '$x'")
  "vary é 0\ngap $é"            => (5, "expected a name of ASCII letters, but found 'é'")
  "vary x 0\ngap $x\nvary x 0"  => (7, "x is varied twice")
  "vary x 0  # $x"              => (5, "$x is never used")
  "vary x gap\n$x 0"            => (5, "$x is never used")
  "vary x $y\nvary y 0\ngap $x" => (6, "$y is never used")
  "vary x 1B 0 0B\njam $x"      => (6, "expected more than 0, but found '0' (with x=0)")
  "vary x C\nstation $x"        => (6, "expected 'station NAME at DISTANCE' (with x=C)")
  "vary x C B\nstation $x at 0" => (6, "there's already a station B (with x=B)")
  "station B at 0"              => (5, "there's already a station B")
}

// Returns lines that vary a station's name in this many ways, for each of the counts.
fn varied_names(counts: [Int]) -> Text {
  var lines = ""
  for index, count in counts {
    name = "x".repeat(index + 1)
    lines.add("vary {name}{" {name}".repeat(count)}\nstation ${name} at 0\n")
  }

  lines
}

test "there can be 10,000 points, and no more" {
  too_many = "the sweep has more than 10,000 points"
  expect Sweep.read(two_stations + varied_names([100, 1, 100])).point_count == 10_000
  expect mistake_in(varied_names([73, 137])) == (7, too_many)
  expect mistake_in(varied_names([10_001])) == (5, too_many)
  expect mistake_in(varied_names(List.filled(64, 2))) == (31, too_many)
}
