// Reads a scenario file. README.md describes the format.
import ../network/backoff { Backoff, Doublings }
import ../network/scenario { Scenario, Station }
import ../network/signals { Span, StationId }
import ../network/traffic { Count, Flow, Pace }
import ./settings { Line, Mistake, Setting, Settings, checked_span }
import ./units { Amount, Kind, hundred_percent }

const send_usage = "expected 'send SIZE from NAME to NAME', and then any of 'at TIME', 'count N' and one of 'every TIME', 'poisson TIME' and 'nonstop'"

// Reads a scenario that has no `vary` lines.
pub fn parse(text: Str) -> Scenario { parse_lines(settings.read_lines(text)) }

// Lines can come in any order, so this reads the settings, then the stations, and then the flows.
pub fn parse_lines(lines: [Line]) -> Scenario {
  for line in lines {
    keyword = line.words[0]
    if keyword is not "station" | "send" and Setting.from_name(keyword) is none {
      names = Setting.all.map(setting => setting.name).join(", ")
      fail line.mistake("'{keyword}' isn't station, send or a setting ({names})")
    }
  }

  given = Settings.read(lines)
  var stations = List<Station>(), ids = Map<Text, StationId>()
  for line in lines {
    if line.words[0] != "station" { continue }
    station = parse_station(line, given)
    if ids.has(station.name) {
      fail line.mistake("there's already a station {station.name}")
    }

    ids[station.name] = stations.size
    stations.push(station)
  }

  var flows = List<Flow>()
  for line in lines {
    if line.words[0] == "send" { flows.push(parse_flow(line, given, ids)) }
  }

  duration = time_setting(given, :duration)
  Scenario {
    stations,
    flows,
    duration,
    warmup: warmup_setting(given, duration),
    rate: given.get(:rate),
    starvation: time_setting(given, :starvation),
    gap: time_setting(given, :gap),
    jam: time_setting(given, :jam),
    backoff: backoff_settings(given),
  }
}

// Returns a setting that's a time, or else the time that it takes to send that many bits.
fn time_setting(given: Settings, setting: Setting) -> Span {
  amount = given.get(setting)
  time: i128 = if setting.kind is :size { given.send_time(amount) } else { amount }
  checked_span(time, setting.name, given.line(setting))
}

fn warmup_setting(given: Settings, duration: Span) -> Span {
  time = given.get(:warmup)
  if time < duration { return time }
  fail Mistake { line: given.line(:warmup), message: "warmup has to be shorter than duration" }
}

fn backoff_settings(given: Settings) -> Backoff {
  slot = time_setting(given, :slot)
  attempts = given.get(:attempts)

  // No wait follows a frame's last attempt, so any further doublings never happen.
  reached = min(given.get(:doublings), attempts - 1)
  if Doublings.of(reached) is some(doublings) and backoff.can_wait(slot, doublings) {
    return Backoff { slot, max_doublings: doublings, max_attempts: attempts }
  }

  fail settings.too_long("the longest backoff", given.line(:doublings) else given.line(:slot))
}

fn parse_station(line: Line, given: Settings) -> Station {
  [_, name, "at", word] = line.words else fail line.mistake("expected 'station NAME at DISTANCE'")
  if name.char_list().any(char => char.is_unsafe_to_print()) {
    fail line.mistake("a station's name can't have control characters")
  }

  distance = position(line, word, given.get(:cable))
    else fail line.mistake("{word} is past the end of the cable")
  place = checked_span(given.travel_time(distance), "a signal's trip to {name}", line.number)
  Station { name, place }
}

// Reads a distance or a percentage of the cable. Returns none if it's past the end.
fn position(line: Line, word: Str, cable: Amount) -> Amount? {
  claim if succeeds and result is some(distance) { distance <= cable }

  if word.strip_suffix("%") is some(number) {
    share = units.read_percent(number) catch problem {
      if problem is :too_large { return none }
      fail line.mistake("expected 0% to 100%, with up to six decimals, but found '{word}'")
    }

    return part_of(cable, share)
  }

  distance = line.amount(word, :distance)
  if distance <= cable { distance } else { none }
}

// Returns a share of the cable, rounded down, or none if that's over 100%.
fn part_of(cable: Amount, share: Amount) -> Amount? {
  claim (result is none) == (share > 100_000_000)
  claim if result is some(part) { 0 <= cable * share - part * 100_000_000 < 100_000_000 }

  if share > hundred_percent { return none }
  Amount(i128(cable) * share / hundred_percent)
}

fn parse_flow(line: Line, given: Settings, ids: Map<Text, StationId>) -> Flow {
  [_, size, "from", from, "to", to, ..] = line.words else fail line.mistake(send_usage)
  sender = ids.get(from) else fail line.mistake("there's no station {from}")
  receiver = ids.get(to) else fail line.mistake("there's no station {to}")
  if sender == receiver { fail line.mistake("{from} can't send to itself") }

  bits = line.positive_amount(size, :size)
  length = checked_span(given.send_time(bits), "sending {size}", line.number)
  options = parse_flow_options(line, line.words[6..])

  // No run is long enough for a flow with a pace to offer the largest count.
  count = options.count else if options.pace is none { 1 } else { Int.max_value() }
  Flow {
    sender,
    receiver,
    bits,
    length,
    from: options.from else 0,
    pace: options.pace else :at_once,
    count,
  }
}

data FlowOptions { from: Span? = none, pace: Pace? = none, count: Count? = none }

fn parse_flow_options(line: Line, words: [Str]) -> FlowOptions {
  var options = FlowOptions {}, rest = words
  while not rest.is_empty() {
    match rest {
      ["at", word, ..] if options.from is none => {
        options.from = checked_span(line.amount(word, :time), word, line.number)
      }
      ["count", word, ..] if options.count is none =>
        options.count = line.positive_amount(word, :number)
      ["every", word, ..] if options.pace is none => options.pace = :periodic(period(line, word))
      ["poisson", word, ..] if options.pace is none => options.pace = :poisson(period(line, word))
      ["nonstop", ..] if options.pace is none => options.pace = :nonstop
      else => fail line.mistake(send_usage)
    }

    rest = rest[if rest[0] == "nonstop" { 1 } else { 2 }..]
  }

  options
}

fn period(line: Line, word: Str) -> Span {
  checked_span(line.positive_amount(word, Kind.time), word, line.number)
}
