// These tests run the real main on a simulated machine.
import server/scenarios { CommandResult, run_command, start_command }

const one_loss = """
  cable 20km
  duration 1ms
  starvation 200us
  station A at 0
  station B at 20km
  send 64B from A to B
  send 64B from B to A at 90us
  send 1500B from A to B at 900us
  """

const busy = """
  cable 500m
  duration 20ms
  station A at 0
  station B at 500m
  send 100B from A to B poisson 200us
  send 100B from B to A nonstop
  """

fn with_tool(scene: fn()) {
  scenarios.run(main, autostart: false, files: [("one-loss", one_loss), ("busy", busy)], scene)
}

const one_loss_report: Str = embed "golden/one-loss.txt"

test "the report on a short run" with scenarios {
  with_tool(() => {
    expect run_command("one-loss") == CommandResult { stdout: one_loss_report }
  })
}

test "a trace comes before the same report" with scenarios {
  with_tool(() => {
    attempts = """
      at 0us, 64B from A to B, try 1: silently lost, garbled by B
      at 90us, 64B from B to A, try 1: heard a collision at 100us, jammed until 103.2us, backed off 0 slots
      at 160.8us, 64B from B to A, try 2: delivered
      at 900us, 1500B from A to B, try 1: still being sent
      """
    expect run_command("one-loss --trace")
      == CommandResult { stdout: "{attempts}\n\n{one_loss_report}" }
  })
}

test "a trace words the other fates" with scenarios {
  with_tool(() => {
    input = """
      cable 20km
      duration 1ms
      attempts 1
      station A at 0
      station B at 20km
      send 64B from A to B every 900us
      send 1001bits from B to A at 500us
      send 1B from B to A
      send 1B from A to B at 500us
      """
    expect run_command("--trace", input: input).stdout.lines()[..5] == [
      "at 0us, 1B from B to A, try 1: delivered, though it crossed another signal unnoticed",
      "at 0us, 64B from A to B, try 1: delivered, though it crossed another signal unnoticed",
      "at 500us, 1B from A to B, try 1: silently lost, garbled by B",
      "at 500us, 1001bits from B to A, try 1: heard a collision at 600us, jammed until 603.2us, abandoned",
      "at 900us, 64B from A to B, try 1: still on its way",
    ]
  })
}

test "a run that ends during a jam has that collision, and the stall goes on" with scenarios {
  with_tool(() => {
    input = one_loss.replace("1ms", "102us").replace("200us", "12us")
    report = run_command("", input: input).stdout
    expect report.lines()[4].words().list() == ["B", "1", "0", "0", "0", "1", "1", "0", "-", "12us"]
    expect report.contains("Starvation: B went 12us or more")

    attempts = """
      at 0us, 64B from A to B, try 1: still on its way
      at 90us, 64B from B to A, try 1: heard a collision at 100us, still jamming
      """
    expect run_command("--trace", input: input).stdout == "{attempts}\n\n{report}"
  })
}

test "a station is starved once its stall reaches the setting" with scenarios {
  with_tool(() => {
    result = run_command("", input: one_loss.replace("200us", "70.8us"))
    expect result.stdout.contains("Starvation: B went 70.8us or more with frames to send")
  })
}

// B starts just before each of A's frames reaches it, so A loses them all.
const all_lost = """
  cable 20km
  station A at 0
  station B at 20km
  duration 10s
  send 64B from A to B every 1ms
  send 64B from B to A at 90us every 1ms
  """

test "a station that loses every frame is starved, though it's idle between them" with scenarios {
  with_tool(() => {
    report = run_command("", input: all_lost).stdout
    expect report.lines()[3].words().list()
      == ["A", "10000", "0", "0", "10000", "0", "0", "0", "-", "512ms"]
    expect report.contains("Starvation: A went 100ms or more")
  })
}

// A case has a scenario, a line with the command, and what that prints.
fn expect_case(contents: [u8]) {
  text = contents.utf8_lossy()
  (input, some(rest)) = text.cut_text("--- cablesim") else panic("a case has a command")
  (options, some(stdout)) = rest.cut('\n') else panic("a case has its output")
  with_tool(() => {
    expect run_command(options.trim(), input: input) == CommandResult { stdout }
  })
}

const stall_cases = embed "golden/stalls/"

test "whole reports on stations that get little or nothing through" with scenarios {
  expect_case(stall_cases[each(0..stall_cases.size)].1)
}

const sweep_cases = embed "golden/sweeps/"

test "whole outputs of sweeps" with scenarios {
  expect_case(sweep_cases[each(0..sweep_cases.size)].1)
}

const warmup_cases = embed "golden/warmups/"

test "whole outputs with a warm-up" with scenarios {
  expect_case(warmup_cases[each(0..warmup_cases.size)].1)
}

const nonstop_cases = embed "golden/nonstop/"

test "whole outputs with nonstop lines" with scenarios {
  expect_case(nonstop_cases[each(0..nonstop_cases.size)].1)
}

const trace_cases = embed "golden/traces/"

test "whole traces, with their reports" with scenarios {
  expect_case(trace_cases[each(0..trace_cases.size)].1)
}

test "a backoff that could be too long is a mistake on the line of the doublings" with scenarios {
  input = """
    cable 1km
    duration 1s
    attempts 99
    doublings 34
    station A at 0
    station B at 100%
    send 64B from A to B
    """
  with_tool(() => {
    expect run_command("", input: input) == CommandResult {
      exit_code: 1,
      stderr: "cablesim: line 4: the longest backoff is more than 240h, the longest time that can be simulated\n",
    }
  })
}

test "a warm-up that's too long for one point is a mistake on its own line" with scenarios {
  input = """
    vary T 5ms 2ms
    cable 1km
    duration $T
    warmup 2ms
    station A at 0
    station B at 1km
    send 64B from A to B at 3ms
    """
  with_tool(() => {
    expect run_command("", input: input) == CommandResult {
      exit_code: 1,
      stderr: "cablesim: line 4: warmup has to be shorter than duration (with T=2ms)\n",
    }
  })
}

test "a station that lost its only frame during the warm-up is still named" with scenarios {
  input = one_loss.replace("send 1500B from A to B at 900us", "warmup 800us")
  with_tool(() => {
    report = run_command("", input: input).stdout
    expect report.lines()[3].words().list()
      == ["A", "0", "0", "0", "0", "0", "0", "0", "-", "51.2us"]
    expect report.contains("\n  Nothing was delivered from A.\nUndetected collisions: none.\n")
    expect run_command("--runs 2", input: input).stdout.ends_with("\nNothing delivered: A.\n")
    expect run_command("--csv", input: input).stdout.ends_with(",A\n")
  })
}

test "one run prints the report, and the seeds can go up to the largest" with scenarios {
  with_tool(() => {
    expect run_command("one-loss --runs 1 --trace") == run_command("one-loss --trace")
    expect run_command("one-loss --runs 2 --seed {Int.max_value() - 1}").exit_code == 0
    expect run_command("one-loss --runs 2 --seed {Int.min_value()}").exit_code == 0
  })
}

test "bad runs, a seed past the largest, and a trace of a sweep exit with 2" with scenarios {
  (options, named) = each(
    ("--runs 0", "--runs"),
    ("--runs -1", "--runs"),
    ("--runs 10001", "--runs"),
    ("--runs 1.5", "--runs"),
    ("--runs 2 --seed 9223372036854775807", "seed"),
    ("--runs 2 --trace", "--trace"),
    ("--csv --trace", "--trace"),
  )

  with_tool(() => {
    result = run_command("one-loss {options}")
    expect result.exit_code == 2 and result.stdout == "" and result.stderr.contains(named)
  })
}

test "a bad point prints nothing, and nor does a trace of several points" with scenarios {
  input = """
    vary length 10km 2km 1km
    vary size 64B 1500B
    cable $length
    duration 1ms
    station A at 0
    station B at 2.5km
    send $size from A to B
    """
  with_tool(() => {
    expect run_command(each("", "--csv", "--trace"), input: input) == CommandResult {
      exit_code: 1,
      stderr: "cablesim: line 6: 2.5km is past the end of the cable (with length=2km size=64B)\n",
    }

    expect run_command("--trace", input: input.replace("2.5km", "100%")) == CommandResult {
      exit_code: 2,
      stderr: "cablesim: --trace needs a single run, but the scenario has 6 points\n",
    }
  })
}

test "a layout is called safe, or its harmless collisions are told from its losses" with scenarios {
  with_tool(() => {
    expect run_command("busy").stdout
      .ends_with("Blind spots: none. Every sender hears all of its collisions.\n")

    neighbors = one_loss + "\nstation C at 20km\nsend 64B from B to C"
    expect run_command("", input: neighbors).stdout.ends_with(
      "64B from B to C can collide unnoticed, but arrives: it's sent in 51.2us, and the round trip to A is 200us.\n"
    )
  })
}

test "the scenario can come from standard input" with scenarios {
  with_tool(() => {
    expected = run_command("one-loss")
    expect run_command("", input: one_loss) == expected
    expect run_command("-", input: one_loss) == expected
  })
}

test "a seed repeats its run, and another gives a different one" with scenarios {
  with_tool(() => {
    expect run_command("busy") == run_command("busy --seed 1")
    expect run_command("busy").stdout != run_command("busy --seed 2").stdout
  })
}

const examples = embed "../examples/"

test "the examples are well formed" {
  for (_, contents) in examples { expect Sweep.read(contents.utf8_lossy()) succeeds }
}

test "a cable with no stations has a report too" with scenarios {
  with_tool(() => {
    result = run_command("", input: "cable 0\nduration 1s")
    expect result.exit_code == 0
      and result.stdout.contains("Throughput: 0, or 0.0% of the bit rate.")
  })
}

// At 1bps and 1m/s, 864,000 bits or meters take 240h, which is the longest time allowed.
test "times at their limits don't overflow" with scenarios {
  size = each("1bits", "863999bits", "864000bits")
  start = each("0", "863999.999999999999s", "240h")
  input = """
    cable 864km
    speed 1m/s
    rate 1bps
    duration 240h
    starvation 240h
    gap {each("0", "864000bits")}
    jam 864000bits
    slot 864000bits
    doublings 1
    station A at 0
    station B at 864km
    station C at {each("0", "864km")}
    send {size} from A to B at {start} count 2
    send 864000bits from B to A at {start} every 1ps
    send 864000bits from C to A at {start} count 9223372036854775807
    send 864000bits from C to B at {start} poisson 240h
    """
  with_tool(() => {
    result = run_command("--trace", input: input)
    expect result.exit_code == 0 and result.stderr == ""

    untraced = run_command("", input: input)
    expect untraced.exit_code == 0 and result.stdout.ends_with("\n{untraced.stdout}")
  })
}

test "the largest frame can arrive in the last picosecond, after a warm-up" with scenarios {
  input = """
    cable 0
    rate 9223372036854775807bps
    duration 1s
    warmup 0.999999999999s
    station A at 0
    station B at 0
    send 9223372036854775807bits from A to B
    """
  with_tool(() => {
    expect run_command(each("", "--runs 2"), input: input).exit_code == 0
    expect run_command("--csv", input: input).stdout.contains(",9223372036854775807000000000000,")
  })
}

test "a mistake exits with 1, and a bad command line or file with 2" with scenarios {
  with_tool(() => {
    expect run_command("", input: one_loss + "\nsend 1B from A to C")
      == CommandResult { exit_code: 1, stderr: "cablesim: line 9: there's no station C\n" }
    scenarios.write_file("binary", [u8(0xff)])
    expect run_command("binary")
      == CommandResult { exit_code: 1, stderr: "cablesim: the scenario isn't UTF-8 text\n" }
    expect run_command("x")
      == CommandResult { exit_code: 2, stderr: "cablesim: \"x\": no such file or folder\n" }
    expect run_command("busy --seed x").exit_code == 2
  })
}

test "a reader that goes away ends the tool with 141" with scenarios {
  with_tool(() => {
    process = start_command(each("busy", "busy --runs 2", "busy --csv"))
    process.close_output()
    expect process.wait_for_exit(1m) == 141
  })
}
