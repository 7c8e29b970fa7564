// How long a line takes, and so how often its buses come.
import ./choice
import ./city { Stop }
import ./plan { Color, Line, Plan, no_call_repeats }
import ./streets

// What each call adds to a run, which is what an express saves. A bus also rests at each end.
pub const dwell_seconds = 60
pub const layover_seconds = 90

// A line in one of its two directions. Outbound is the order in which its calls are listed.
pub data Service { color: Color, is_outbound: Bool }

pub fn Service.reversed(self) -> Service {
  Service { color: @color, is_outbound: not @is_outbound }
}

pub fn Service.calls(self, plan: Plan) -> List<Stop> {
  claim every at in 0..result.size { result.find(result[at]) == at }

  line = plan.lines.get(@color) else return []
  proof no_call_repeats(line.calls)
  if @is_outbound { line.calls } else { line.calls.reversed() }
}

pub fn all(plan: Plan) -> List<Service> {
  plan.colors().flat_map(color => [true, false].map(is_outbound => Service { color, is_outbound }))
}

// From when a bus pulls in at one call to when it pulls in at the next.
pub fn hop_seconds(from: Stop, to: Stop) -> Int {
  dwell_seconds + streets.driving_seconds(from, to)
}

pub fn round_trip_seconds(line: Line) -> Int {
  2 * (streets.along(line.calls).sum(hop => hop_seconds(hop.from, hop.to)) + layover_seconds)
}

pub fn headway_seconds(line: Line) -> Int { round_trip_seconds(line) / line.buses }

pub fn frequency(line: Line) -> choice.Frequency {
  line.buses * choice.period / round_trip_seconds(line)
}
