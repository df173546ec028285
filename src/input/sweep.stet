// Reads a scenario's `vary` lines, and gives the scenario at each combination of their values.
import ../network/scenario { Scenario }
import ./parser
import ./settings { Line, Mistake }

const max_points = 10_000

data Variable { name: Str, values: List<Str>, line: Int } where values.size > 0

// One value for each name, in the order of the `vary` lines.
pub data Point { choices: List<Choice> }
pub data Choice { name: Str, value: Str }

// Returns "with length=5km size=64B", or none if nothing varies.
pub fn Point.label(self) -> Text? {
  if @choices.is_empty() { return none }
  "with " + @choices.map(choice => "{choice.name}={choice.value}").join(" ")
}

// The lines other than `vary`, and where each `$NAME` was in them.
type Template { lines: List<Line> = [], blanks: List<Blank> = [] }
data Blank { line: Size, word: Size, variable: Size }

// A sweep in which every point has been checked.
pub type Sweep {
  variables: List<Variable>,
  template: Template,
  pub readonly point_count: Int,

  // Only this point's scenario is kept, as all of them might not fit in memory.
  pub readonly first: Scenario,
}

pub fn Sweep.read(text: Str) -> Sweep {
  var lines = settings.read_lines(text)
  variables = read_variables(lines)
  if variables.is_empty() {
    // A long file needn't be searched for blanks, or kept while it runs.
    return Sweep {
      variables,
      template: Template {},
      point_count: 1,
      first: parser.parse_lines(lines),
    }
  }

  point_count = count_points(variables)
  lines.retain(line => line.words[0] != "vary")
  var template = Template.new(lines, variables)

  first = template.scenario(point_at(variables, 0))
  for index in 1..point_count { _ = template.scenario(point_at(variables, index)) }
  Sweep { variables, template, point_count, first }
}

pub fn Sweep.names(self) -> List<Text> { @variables.map(variable => "{variable.name}") }

// Passes each point and its scenario to `visit`, in order.
pub fn Sweep.each_point<E>(edit self, visit: fn(Point, Scenario) fails E) {
  visit(point_at(@variables, 0), @first)
  for index in 1..@point_count {
    point = point_at(@variables, index)
    scenario = @template.scenario(point) catch _ { panic("every point has been checked") }
    visit(point, scenario)
  }
}

fn read_variables(lines: [Line]) -> List<Variable> {
  from lines

  var variables = List<Variable>(), names = Set<Text>()
  for line in lines {
    if line.words[0] != "vary" { continue }
    [_, name, _, ..] = line.words else fail line.mistake("expected 'vary NAME VALUE...'")
    if not name.bytes.all(byte => byte.is_letter()) {
      fail line.mistake("expected a name of ASCII letters, but found '{name}'")
    }

    if names.has(name) { fail line.mistake("{name} is varied twice") }
    names.add(name)
    variables.push(Variable { name, values: copy line.words[2..], line: line.number })
  }

  variables
}

fn count_points(variables: [Variable]) -> Int {
  var count = 1
  for variable in variables {
    if variable.values.size > max_points / count {
      message = "the sweep has more than {max_points.with_commas()} points"
      fail Mistake { line: variable.line, message }
    }

    count *= variable.values.size
  }

  count
}

// The index is a number with a digit for each variable, so the last one changes fastest.
fn point_at(variables: [Variable], index: Int) -> Point {
  var choices = List<Choice>(), rest = index
  for variable in reverse variables {
    choices.push(Choice {
      name: variable.name,
      value: variable.values[rest % variable.values.size],
    })

    rest /= variable.values.size
  }

  choices.reverse()
  Point { choices }
}

fn Template.new(take lines: List<Line>, variables: [Variable]) -> Template {
  var ids = Map<Text, Size>(), blanks = List<Blank>()
  for id, variable in variables { ids[variable.name] = id }

  var is_used = List.filled(variables.size, false)
  for index, line in lines {
    for word in 1..line.words.size {
      name = line.words[word].strip_prefix("$") else continue
      variable = ids.get(name) else continue
      blanks.push(Blank { line: index, word, variable })
      is_used[variable] = true
    }
  }

  if is_used.find(false) is some(id) {
    unused = variables[id]
    fail Mistake { line: unused.line, message: "${unused.name} is never used" }
  }

  Template { lines, blanks }
}

// This fills in every blank, so nothing is left of the point before.
fn Template.scenario(edit self, point: Point) -> Scenario {
  from point

  for blank in @blanks {
    @lines[blank.line].words[blank.word] = point.choices[blank.variable].value
  }

  parser.parse_lines(@lines) catch mistake {
    label = point.label() else fail mistake
    fail Mistake { ..mistake, message: "{mistake.message} ({label})" }
  }
}
