import ../input/parser
import ../simulate
import ../testing/layouts { attempts_of, layout, one_frame }
import ../testing/random_scenarios { larger_scenario, random_scenario }

test "a frame has to outlast the round trip to the furthest sender" {
  expect find(layout([0, 100], [one_frame(0, 1, 200, 0), one_frame(1, 0, 201, 0)]))
    == [BlindSpot { rival: 1, can_lose: true }, none]
}

test "a station that only listens is no rival" {
  expect find(layout([0, 100], [one_frame(0, 1, 20, 0)])) == [none]
}

test "a rival behind the sender can't garble the frame" {
  expect find(layout([0, 100, 110], [one_frame(1, 2, 20, 0), one_frame(0, 1, 900, 0)]))
    == [BlindSpot { rival: 0, can_lose: false }, none]
}

test "a run has no unnoticed collision that wasn't warned of" (seed: Int) {
  scenario = random_scenario(seed)
  spots = find(scenario)
  for attempt in attempts_of(scenario, seed) {
    spot = spots[attempt.frame.flow]
    if attempt.fate is :lost(_) { expect spot?.can_lose == true }
    if attempt.fate is :crossed { expect spot is not none }
  }
}

test "a report has no lost frame, and no unnoticed collision, that wasn't warned of" (seed: Int) {
  set_time_limit(120s)
  for given in [random_scenario(seed), larger_scenario(seed)] {
    spots = find(given)
    var can_lose = Set<Int>(), can_cross = Set<Int>()
    for index, flow in given.flows {
      spot = spots[index] else continue
      can_cross.add(flow.sender)
      if spot.can_lose { can_lose.add(flow.sender) }
    }

    for id, outcome in simulate.measure(given, seed).outcomes {
      expect outcome.counts.lost == 0 or can_lose.has(id)
      expect outcome.counts.crossed == 0 or can_cross.has(id)
    }
  }
}

test "no warning is a false alarm" (seed: Int) {
  scenario = random_scenario(seed)
  places = scenario.stations.map(station => station.place)
  for index, found in find(scenario) {
    spot = found else continue
    flow = scenario.flows[index]
    rivals_flow = scenario.flows.first_where(each => each.sender == spot.rival)
      else panic("the rival doesn't send")

    // Send one frame of each, and try every start for the rival's that could matter.
    var is_lost = false, is_crossed = false
    for start in 70..=130 {
      flows = [
        one_frame(flow.sender, flow.receiver, flow.length, 100),
        one_frame(spot.rival, rivals_flow.receiver, rivals_flow.length, start),
      ]
      fate = attempts_of(layout(places, flows)).first_where(each => each.frame.flow == 0)?.fate
      is_lost = is_lost or fate is some(:lost(_))
      is_crossed = is_crossed or fate is some(:crossed)
    }

    expect is_lost == spot.can_lose and (is_lost or is_crossed)
  }
}

test "the safe size is the smallest with no blind spot" (meters: u16, kbps: u16) {
  with_frames = "cable {meters}m\nrate {Int(kbps) + 1}kbps\nduration 1s\n"
    + "station A at 0\nstation B at {meters}m\nsend SIZE from A to B\nsend SIZE from B to A"
  safe = safe_frame_bytes(parser.parse(with_frames.replace("SIZE", "1B")))
  expect find(parser.parse(with_frames.replace("SIZE", "{safe}B"))) == [none, none]
  if safe > 1 {
    expect find(parser.parse(with_frames.replace("SIZE", "{safe - 1}B")))[0] is not none
  }
}
