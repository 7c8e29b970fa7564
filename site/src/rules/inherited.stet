// The network that the planner inherits. It has room for improvement.
import ./plan { Color, Line, Plan }

pub fn plan() -> Plan {
  var lines = Map<Color, Line>()
  lines[:red] = Line {
    buses: 9,
    calls: [
      :beehives, :orchard_green, :cider_press, :cathedral, :market, :bridgefoot, :exchange, :mint,
      :gasworks,
    ],
  }

  // This is an express, which shares much of Red's road.
  lines[:orange] = Line {
    buses: 7,
    calls: [:pear_lane, :cider_press, :market, :exchange, :larkrise, :heath],
  }

  lines[:yellow] = Line {
    buses: 9,
    calls: [
      :quarry, :highfield, :college_gate, :boathouse, :library, :toll_house, :waterworks, :skylark,
      :larkrise, :allotments,
    ],
  }

  lines[:green] = Line {
    buses: 10,
    calls: [
      :windmill, :highfield, :college_gate, :cathedral, :clock_tower, :fish_stairs, :eel_point,
      :customs_house, :ropewalk, :ferry, :stadium,
    ],
  }

  lines[:teal] = Line {
    buses: 9,
    calls: [
      :skylark, :larkrise, :exchange, :customs_house, :eel_point, :stadium, :saltings, :lido, :pier,
    ],
  }

  lines[:blue] = Line {
    buses: 8,
    calls: [
      :waterworks, :northgate, :tannery, :bridgefoot, :market, :fish_stairs, :clock_tower,
      :pavilion, :dunes,
    ],
  }

  lines[:violet] = Line {
    buses: 8,
    calls: [
      :beacon_road, :observatory, :college_gate, :boathouse, :market, :bridgefoot, :customs_house,
      :ropewalk, :shipyard,
    ],
  }

  Plan.of(lines) else panic("these lines use the whole fleet")
}
