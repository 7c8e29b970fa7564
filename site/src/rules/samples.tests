// Plans for tests, and a way to try them.
import ./city { Stop }
import ./day { Outing, hour }
import ./inherited
import ./plan { Calls, Color, Line, Plan }
import ./trial { Trial }

pub fn plan_of(lines: [(Color, Int, List<Stop>)]) -> Plan {
  Plan.of(Map.of(lines, ((color, buses, calls)) => (color, Line { calls, buses })))
    else panic("a sample uses the whole fleet")
}

// A slow Red and a fast Orange from Cider Press to Exchange Square. White is out of the way, and
// has the rest of the fleet.
pub fn corridor(slow_buses: Int, fast_buses: Int) -> Plan {
  plan_of([
    (:red, slow_buses, [:cider_press, :cathedral, :market, :bridgefoot, :exchange]),
    (:orange, fast_buses, [:cider_press, :exchange]),
    (:white, 60 - slow_buses - fast_buses, [:dunes, :pier]),
  ])
}

// Anything that a planner can do.
pub type Edit = move(Color, Color, u8) | draw(Color, List<Stop>) | close(Color)

pub fn apply(edit plan: Plan, change: Edit) {
  match change {
    :move(from, to, count) => for _ in 0..Int(count) % 12 { plan.move_bus(from, to) }
    :draw(color, stops) => {
      var distinct = List<Stop>()
      for stop in stops {
        if not distinct.has(stop) { distinct.push(stop) }
      }

      if Calls.of(distinct) is some(calls) { plan.draw(color, calls) }
    }
    :close(color) => plan.close(color)
  }
}

pub fn edited(changes: [Edit]) -> Plan {
  var changed = inherited.plan()
  for change in changes { apply(edit changed, change) }
  changed
}

// The first plan, with six buses moved from Green to Orange.
pub fn more_orange() -> Plan { edited([:move(:green, :orange, 6)]) }

pub fn beach_shuttle() -> Plan { plan_of([(:red, 60, [:dunes, :pier])]) }

// Only one bus crosses the river.
pub fn bottleneck() -> Plan {
  plan_of([
    (:red, 1, [:market, :bridgefoot]),
    (:orange, 15, [:windmill, :highfield, :college_gate, :cathedral, :market]),
    (:yellow, 14, [:dunes, :pavilion, :clock_tower, :fish_stairs, :market]),
    (:green, 15, [:bridgefoot, :exchange, :larkrise, :heath]),
    (:teal, 15, [:bridgefoot, :customs_house, :ropewalk, :shipyard]),
  ])
}

// A trial that has run to its end.
pub fn tried(plan: Plan, outing: Outing) -> Trial {
  var trial = Trial(plan, outing)
  while not trial.is_over() { trial.run(hour) }
  trial
}
