// A scenario file's lines, and the settings among them, such as `rate 10Mbps`.
import ../network/signals { Span, second }
import ./units { Amount, Kind }

// What's wrong with a scenario. `line` is none if it's that something is missing.
pub data Mistake { line: Int?, message: Text }

// A line that isn't blank, without its comment.
pub data Line { number: Int, words: List<Str> } where words.size > 0

pub fn read_lines(text: Str) -> List<Line> {
  var lines = List<Line>()
  for index, line in text.trim_prefix("\u{feff}").lines() {
    words = line.cut('#').0.words().list()
    if not words.is_empty() { lines.push(Line { number: index + 1, words }) }
  }

  lines
}

pub fn Line.mistake(self, message: Str) -> Mistake { Mistake { line: @number, message } }

pub fn Line.amount(self, word: Str, kind: Kind) -> Amount {
  kind.read(word) catch problem {
    fail @mistake(match problem {
      :malformed => "expected {kind.example}, but found '{word}'"
      :too_large => "{word} is too large"
      :too_fine => "{word} isn't a whole number of {kind.step}"
    })
  }
}

pub fn Line.positive_amount(self, word: Str, kind: Kind) -> Amount {
  amount = @amount(word, kind)
  if amount == 0 { fail @mistake("expected more than 0, but found '{word}'") }
  amount
}

// The defaults are those of 10 Mbps Ethernet.
pub table Setting | kind: Kind | preset: Str? | may_be_zero: Bool {
  cable           | :distance  | none         | true
  duration        | :time      | none         | false
  speed           | :speed     | "200m/us"    | false
  rate            | :rate      | "10Mbps"     | false
  slot            | :size      | "512bits"    | false
  gap             | :size      | "96bits"     | true
  jam             | :size      | "32bits"     | false
  attempts        | :number    | "16"         | false
  doublings       | :number    | "10"         | true
  starvation      | :time      | "100ms"      | false
  warmup          | :time      | "0"          | true
}

data Value { amount: Amount, line: Int? }

pub type Settings { values: Map<Setting, Value> }

// Reads the lines that begin with a setting's name, and ignores the others.
pub fn Settings.read(lines: [Line]) -> Settings {
  var values = Map<Setting, Value>()
  for line in lines {
    setting = Setting.from_name(line.words[0]) else continue
    [_, word] = line.words else fail line.mistake("{setting.name} takes {setting.kind.example}")
    if values.has(setting) { fail line.mistake("{setting.name} is set twice") }
    amount = if setting.may_be_zero {
      line.amount(word, setting.kind)
    } else {
      line.positive_amount(word, setting.kind)
    }

    values[setting] = Value { amount, line: line.number }
  }

  for setting in Setting.all {
    if values.has(setting) { continue }
    preset = setting.preset else fail Mistake {
      line: none,
      message: "a '{setting.name}' line is needed, with {setting.kind.example}",
    }

    amount = setting.kind.read(preset) catch _ { panic("the defaults are well formed") }
    values[setting] = Value { amount, line: none }
  }

  Settings { values }
}

fn Settings.value(self, setting: Setting) -> Value {
  @values.get(setting) else panic("every setting is given or has a default")
}

pub fn Settings.get(self, setting: Setting) -> Amount { @value(setting).amount }

// Returns the number of the line that gave the setting, or none if it has its default.
pub fn Settings.line(self, setting: Setting) -> Int? { @value(setting).line }

// Returns how long it takes to send some bits, rounded up to a picosecond.
pub fn Settings.send_time(self, bits: Amount) -> i128 {
  (i128(bits) * second + @get(:rate) - 1) / @get(:rate)
}

// Returns how long a signal takes to go a distance, to the nearest picosecond.
pub fn Settings.travel_time(self, distance: Amount) -> i128 {
  (i128(distance) * second + @get(:speed) / 2) / @get(:speed)
}

// Checks that a time is one that the simulator's clock can hold.
pub fn checked_span(time: i128, what: Str, line: Int?) -> Span {
  Span.of(time) else fail too_long(what, line)
}

pub fn too_long(what: Str, line: Int?) -> Mistake {
  Mistake { line, message: "{what} is more than 240h, the longest time that can be simulated" }
}
