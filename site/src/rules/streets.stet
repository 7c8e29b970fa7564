// The streets between the stops, and the shortest ways along them.
import ./city { Stop, meters_per_unit, stop_count }

// Each road is a chain of streets, from one stop to the next.
const roads: List<List<Stop>> = [
  [:windmill, :beacon_road, :observatory, :library, :toll_house, :waterworks, :skylark, :heath],
  [:quarry, :highfield, :college_gate, :boathouse],
  [:tannery, :northgate, :larkrise, :allotments],
  [:pear_lane, :cider_press, :cathedral, :market, :bridgefoot, :exchange, :mint, :gasworks],
  [:beehives, :orchard_green, :clock_tower, :fish_stairs, :eel_point, :customs_house, :mint],
  [:dunes, :pavilion, :lido, :saltings, :stadium, :ferry, :shipyard],
  [:windmill, :quarry, :pear_lane, :beehives, :dunes, :pier, :lido],
  [:beacon_road, :highfield, :cider_press, :orchard_green, :pavilion],
  [:observatory, :college_gate, :cathedral, :clock_tower, :pavilion],
  [:library, :boathouse, :market, :fish_stairs, :lido],
  [:toll_house, :tannery, :bridgefoot, :customs_house, :ropewalk, :shipyard],
  [:waterworks, :northgate, :exchange, :customs_house],
  [:skylark, :larkrise, :mint, :ropewalk, :ferry],
  [:heath, :allotments, :gasworks, :shipyard],
  [:saltings, :eel_point, :stadium],
  [:windmill, :highfield],
  [:exchange, :larkrise],
]

pub data Street { from: Stop, to: Stop }

// Each street once, in one of its two directions.
pub const all: List<Street> = roads.flat_map(road => along(road))

// The streets that join each of these stops to the next.
pub fn along(path: [Stop]) -> List<Street> {
  List.filled_by(max(path.size - 1, 0), i => Street { from: path[i], to: path[i + 1] })
}

pub fn Street.reversed(self) -> Street { Street { from: @to, to: @from } }

const neighbors_of_each: List<List<Stop>> = Stop.all.map(
  stop => all.filter(street => street.from == stop).map(street => street.to)
    + all.filter(street => street.to == stop).map(street => street.from)
)

pub fn neighbors(stop: Stop) -> [Stop] { neighbors_of_each[Int(stop)] }

// The shortest way from one stop to another is this long, and goes to `next` first.
data Way { meters: Int, next: Stop }

const ways: List<List<Way>> = shortest_ways()

// This is Floyd and Warshall's method. It runs when the page is built.
fn shortest_ways() -> List<List<Way>> {
  no_way_yet = 1_000_000
  var found = Stop.all.map(from => Stop.all.map(to => Way {
    meters: if from == to { 0 } else { no_way_yet },
    next: to,
  }))

  for street in all {
    length = ((street.to.at() - street.from.at()).length() * meters_per_unit).to_int_clamped()
    found[Int(street.from)][Int(street.to)].meters = length
    found[Int(street.to)][Int(street.from)].meters = length
  }

  for via in 0..stop_count {
    for from in 0..stop_count {
      for to in 0..stop_count {
        length = found[from][via].meters + found[via][to].meters
        if length < found[from][to].meters {
          found[from][to] = Way { meters: length, next: found[from][via].next }
        }
      }
    }
  }

  found
}

pub fn next_stop(from: Stop, toward: Stop) -> Stop { ways[Int(from)][Int(toward)].next }

pub fn meters(from: Stop, to: Stop) -> Int { ways[Int(from)][Int(to)].meters }

// Buses drive at 24 km/h, and people walk at 4.5.
pub fn driving_seconds(from: Stop, to: Stop) -> Int { meters(from, to) * 3 / 20 }
pub fn walking_seconds(from: Stop, to: Stop) -> Int { meters(from, to) * 4 / 5 }

// Every stop that's passed on the shortest way through these ones, in order.
pub fn path_through(stops: [Stop]) -> List<Stop> {
  var here = stops.first() else return []
  var path: List<Stop> = [here]
  for stop in stops {
    while here != stop {
      here = next_stop(here, stop)
      path.push(here)
    }
  }

  path
}
