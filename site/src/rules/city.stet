// The city's neighborhoods and stops. Places are in map units, with y running south.
import json { Json }
import shading { Vec2, vec2 }

pub const meters_per_unit: F32 = 55

// What a neighborhood is for, and how much each of its stops counts as a place to live, to work and
// to visit.
pub table Purpose | living: Int | working: Int | visiting: Int {
  homes           | 12          | 1            | 3
  offices         | 1           | 20           | 6
  shops           | 4           | 9            | 10
  college         | 3           | 9            | 6
  docks           | 2           | 9            | 2
  beach           | 5           | 2            | 7
  stadium         | 3           | 2            | 2
}

// `people` are there on the afternoon when the world begins.
pub table Neighborhood | title: Str     | purpose: Purpose | people: Size {
  highfield            | "Highfield"    | :homes           | 1200
  college_hill         | "College Hill" | :college         | 2000
  orchards             | "The Orchards" | :homes           | 1200
  old_town             | "Old Town"     | :shops           | 2000
  strand               | "The Strand"   | :beach           | 1200
  northgate            | "Northgate"    | :homes           | 1200
  exchange             | "The Exchange" | :offices         | 4000
  larkrise             | "Larkrise"     | :homes           | 1200
  docks                | "The Docks"    | :docks           | 2000
  eel_island           | "Eel Island"   | :stadium         | 1200
}

pub table Stop  | title: Str        | neighborhood: Neighborhood | x: F32 | y: F32 {
  windmill      | "Windmill"        | :highfield                 | 11     | 13
  beacon_road   | "Beacon Road"     | :highfield                 | 29     | 8
  highfield     | "Highfield Cross" | :highfield                 | 27     | 27
  quarry        | "Quarry"          | :highfield                 | 9      | 32
  observatory   | "Observatory"     | :college_hill              | 46     | 10
  library       | "Library"         | :college_hill              | 64     | 15
  college_gate  | "College Gate"    | :college_hill              | 45     | 29
  boathouse     | "Boathouse"       | :college_hill              | 63     | 33
  pear_lane     | "Pear Lane"       | :orchards                  | 10     | 51
  cider_press   | "Cider Press"     | :orchards                  | 28     | 45
  orchard_green | "Orchard Green"   | :orchards                  | 27     | 63
  beehives      | "Beehives"        | :orchards                  | 10     | 70
  cathedral     | "Cathedral"       | :old_town                  | 46     | 47
  market        | "Market"          | :old_town                  | 64     | 51
  clock_tower   | "Clock Tower"     | :old_town                  | 45     | 65
  fish_stairs   | "Fish Stairs"     | :old_town                  | 62     | 69
  dunes         | "Dunes"           | :strand                    | 18     | 88
  pavilion      | "Pavilion"        | :strand                    | 36     | 81
  pier          | "Pier"            | :strand                    | 36     | 98
  lido          | "Lido"            | :strand                    | 54     | 88
  toll_house    | "Toll House"      | :northgate                 | 87     | 13
  waterworks    | "Waterworks"      | :northgate                 | 105    | 9
  northgate     | "Northgate Arch"  | :northgate                 | 106    | 27
  tannery       | "Tannery"         | :northgate                 | 88     | 31
  bridgefoot    | "Bridgefoot"      | :exchange                  | 89     | 49
  exchange      | "Exchange Square" | :exchange                  | 107    | 45
  customs_house | "Customs House"   | :exchange                  | 105    | 63
  mint          | "Mint"            | :exchange                  | 123    | 56
  skylark       | "Skylark Way"     | :larkrise                  | 123    | 14
  heath         | "Heath"           | :larkrise                  | 141    | 21
  larkrise      | "Larkrise Parade" | :larkrise                  | 124    | 35
  allotments    | "Allotments"      | :larkrise                  | 141    | 41
  gasworks      | "Gasworks"        | :docks                     | 141    | 62
  ropewalk      | "Ropewalk"        | :docks                     | 120    | 76
  shipyard      | "Shipyard"        | :docks                     | 138    | 81
  ferry         | "Ferry"           | :docks                     | 123    | 94
  eel_point     | "Eel Point"       | :eel_island                | 85     | 77
  saltings      | "Saltings"        | :eel_island                | 78     | 95
  stadium       | "Stadium"         | :eel_island                | 97     | 93
}

pub Stop is Json

pub const stop_count = 39

pub fn Stop.at(self) -> Vec2 { vec2(@x, @y) }

pub fn Neighborhood.stops(self) -> List<Stop> { Stop.all.filter(stop => stop.neighborhood == self) }

pub fn Neighborhood.center(self) -> Vec2 {
  stops = @stops()
  var total = Vec2.zero()
  for stop in stops { total += stop.at() }
  total / F32(stops.size)
}

pub fn nearest_stop(at: Vec2) -> Stop {
  Stop.all.min_by(stop => (stop.at() - at).length_squared()) else panic("the city has stops")
}
