// Finds where a layout lets a collision go unnoticed, whether or not that happens in a given run.
import ./laws
import ./scenario { Scenario }
import ./signals { Place, Signal, Span, StationId, delay }
import ./traffic { Flow }

// `rival` can collide with a flow's frame without its sender hearing. If `can_lose`, it can do that
// at the receiver, and otherwise no station can.
pub data BlindSpot { rival: StationId, can_lose: Bool }

// A rival can start just as the frame reaches it, so the news can take a whole round trip.
fn can_go_unnoticed(length: Int, sender: Place, rival: Place) -> Bool {
  length <= 2 * delay(sender, rival)
}

// Behind the sender, an unnoticed signal only ever follows the frame's tail.
fn can_garble(length: Int, sender: Place, rival: Place, receiver: Place) -> Bool {
  can_go_unnoticed(length, sender, rival)
    and if rival > sender { receiver > sender } else { receiver < sender }
}

// The two rules above miss nothing. Take any two signals, of which neither started while it heard
// the other, and a frame that went out whole because no edge reached its sender meanwhile.
pub proof fn rules_miss_nothing(frame: Signal, other: Signal, gap: Span, receiver: Place) {
  require frame.end - frame.start <= signals.max_span
  require not other.holds_back(frame.place, frame.start, gap)
  require not frame.holds_back(other.place, other.start, gap)
  require not frame.start <= other.start + delay(other.place, frame.place) < frame.end
  claim if frame.meets(other) {
    can_go_unnoticed(frame.end - frame.start, frame.place, other.place)
  }

  claim if frame.overlaps_at(other, receiver) {
    can_garble(frame.end - frame.start, frame.place, other.place, receiver)
  }
}

// The outermost of the stations that send. Whatever a station between them can do, one of them can.
data Senders { leftmost: StationId, rightmost: StationId }

fn Senders.of(scenario: Scenario) -> Senders? {
  claim (result is none) == scenario.flows.is_empty()
  claim if result is some(senders) { senders.surround(scenario) }

  left = try scenario.flows.min_by(flow => scenario.place(flow.sender))
  right = try scenario.flows.max_by(flow => scenario.place(flow.sender))
  Senders { leftmost: left.sender, rightmost: right.sender }
}

spec fn Senders.surround(self, scenario: Scenario) -> Bool {
  @leftmost < scenario.stations.size
    and @rightmost < scenario.stations.size
    and every flow in scenario.flows {
      scenario.place(@leftmost) <= scenario.place(flow.sender) <= scenario.place(@rightmost)
    }
}

fn Senders.blind_spot(self, scenario: Scenario, flow: Flow) -> BlindSpot? {
  sender = scenario.place(flow.sender)
  receiver = scenario.place(flow.receiver)
  for rival in [@leftmost, @rightmost] {
    if can_garble(flow.length, sender, scenario.place(rival), receiver) {
      return BlindSpot { rival, can_lose: true }
    }
  }

  for rival in [@leftmost, @rightmost] {
    if can_go_unnoticed(flow.length, sender, scenario.place(rival)) {
      return BlindSpot { rival, can_lose: false }
    }
  }

  none
}

// Returns each flow's blind spot, or none if it has none.
pub fn find(scenario: Scenario) -> List<BlindSpot?> {
  claim result.size == scenario.flows.size
  claim every index, flow in scenario.flows {
    every other in scenario.flows {
      sender = scenario.place(flow.sender)
      rival = scenario.place(other.sender)
      if can_garble(flow.length, sender, rival, scenario.place(flow.receiver)) {
        result[index] is some(spot) and spot.can_lose
      } else if can_go_unnoticed(flow.length, sender, rival) {
        result[index] is not none
      }
    }
  }

  senders = Senders.of(scenario) else return []
  scenario.flows.map(flow => senders.blind_spot(scenario, flow))
}

// Returns how many flows have a blind spot.
pub fn count(scenario: Scenario) -> Int { find(scenario).count(spot => spot is not none) }

// Rule 5. Take any signals from the scenario's senders that keep the laws, as both simulators' do.
// A frame that went out whole is intact at its receiver, unless its flow was warned of.
pub proof fn only_blind_spots_lose(scenario: Scenario, sent: [Signal], frame: Signal, index: Size) {
  require index < scenario.flows.size
  require laws.all_listened(sent, scenario.gap) and laws.all_jammed(sent, scenario.jam)
  require every other in sent {
    any flow in scenario.flows { other.place == scenario.place(flow.sender) }
  }

  require sent.has(frame) and not frame.is_jammed()
  require frame.place == scenario.place(scenario.flows[index].sender)
  require frame.end - frame.start == scenario.flows[index].length
  claim (find(scenario)[index] is some(spot) and spot.can_lose)
    or laws.is_intact(sent, frame, scenario.place(scenario.flows[index].receiver))

  receiver = scenario.place(scenario.flows[index].receiver)
  prove every other in sent {
    other.sender == frame.sender
      or not frame.overlaps_at(other, receiver)
      or can_garble(frame.end - frame.start, frame.place, other.place, receiver)
  }
}

// Returns the fewest whole bytes with which no flow has a blind spot.
pub fn safe_frame_bytes(scenario: Scenario) -> i128 {
  senders = Senders.of(scenario) else return 1
  round_trip = 2 * scenario.travel_time(senders.leftmost, senders.rightmost)
  i128(round_trip) * scenario.rate / (8 * signals.second) + 1
}
