// The town's clock, and who wants to go where as the day goes by. Time is in seconds from the first
// midnight.
import random { Rng }
import ./city { Neighborhood, Purpose, Stop }

pub const hour = 3600
pub const day = 24 * hour

// Each tide is undone by a later one of the same size, so no neighborhood drains over the days.
pub table Tide | hours: Int | trips_per_hour: Int {
  morning      | 3          | 2600
  midday       | 6          | 1700
  evening      | 3          | 2600
  going_out    | 2          | 1500
  going_home   | 2          | 1500
  night        | 8          | 250
}

const morning_begins = 7 * hour

// The evening's attraction changes from day to day.
pub table Outing | title: Str         | venue: Neighborhood {
  football       | "the match"        | :eel_island
  fair           | "the fair"         | :strand
  night_market   | "the night market" | :old_town
}

pub data Period { tide: Tide, outing: Outing }

pub fn period_at(now: Int) -> Period {
  outing = Outing.all[(now - morning_begins).floor_div(day).floor_mod(Outing.all.size)]
  var into_tide = since_daybreak(now)
  for tide in Tide.all {
    if into_tide < tide.hours * hour { return Period { tide, outing } }
    into_tide -= tide.hours * hour
  }

  panic("the tides fill the day")
}

// The town's days run from one morning rush to the next.
pub fn since_daybreak(now: Int) -> Int { (now - morning_begins).floor_mod(day) }

pub fn Period.headline(self) -> Text {
  match @tide {
    :morning => "Morning rush"
    :midday => "Errands and lectures"
    :evening => "Evening rush"
    :going_out => "Off to {@outing.title}"
    :going_home => "Home from {@outing.title}"
    :night => "The small hours"
  }
}

pub fn time_of_day(now: Int) -> Text {
  "{(now % day / hour).zero_pad(2)}:{(now % hour / 60).zero_pad(2)}"
}

pub fn clock_text(now: Int) -> Text {
  weekday = ["Mon", "Tue", "Wed", "Thu", "Fri", "Sat", "Sun"][now / day % 7]
  "{weekday} {time_of_day(now)}"
}

fn appeal(stop: Stop) -> Purpose { stop.neighborhood.purpose }

fn Period.nightlife(self, stop: Stop) -> Int {
  appeal(stop).visiting + (if stop.neighborhood == @outing.venue { 45 } else { 0 })
}

fn Period.push(self, stop: Stop) -> Int {
  match @tide {
    :morning | :going_out => appeal(stop).living
    :evening => appeal(stop).working
    :going_home => @nightlife(stop)
    :midday | :night => appeal(stop).visiting
  }
}

fn Period.pull(self, stop: Stop) -> Int {
  match @tide {
    :evening | :going_home => appeal(stop).living
    :morning => appeal(stop).working
    :going_out => @nightlife(stop)
    :midday | :night => appeal(stop).visiting
  }
}

// How common this trip is, compared with the others of the period. Nobody needs a bus to get around
// their own neighborhood.
pub fn Period.weight(self, from: Stop, to: Stop) -> Int {
  if from.neighborhood == to.neighborhood { 0 } else { @push(from) * @pull(to) }
}

pub data Trip { from: Stop, to: Stop }

pub fn Period.random_trip(self, edit rng: Rng) -> Trip {
  loop {
    from = random_stop(edit rng, stop => @push(stop))
    to = random_stop(edit rng, stop => @pull(stop))
    if @weight(from, to) > 0 { return Trip { from, to } }
  }
}

// The trips that begin in these few seconds. `due` carries the part of a trip that's left over.
pub fn Period.draw_trips(self, seconds: Int, edit due: Int, edit rng: Rng) -> List<Trip> {
  var trips = List<Trip>()
  due += @tide.trips_per_hour * seconds
  while due >= hour {
    due -= hour
    trips.push(@random_trip(edit rng))
  }

  trips
}

fn random_stop(edit rng: Rng, weight: fn(Stop) -> Int) -> Stop {
  Stop.all[
    rng.weighted(Stop.all.map(stop => F64(weight(stop)))) else panic("every stop has some appeal")
  ]
}
