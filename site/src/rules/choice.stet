// Which of the lines at a stop are worth boarding, for someone who's going to one destination.
//
// Riders know how often each line runs, but not when its next bus is due. So they settle on a set
// of lines, and take whichever comes first. A larger set shortens the wait, and may lengthen the
// ride.
import ./services { Service }

// Frequencies count the buses in a thousand hours, so that all of this is exact in whole numbers.
pub const period = 3_600_000

pub type Frequency = Int where it >= 1
pub type Seconds = Int where it >= 0

// What one line offers in one direction. `onward` is the expected time from boarding it to reaching
// the destination, with any later changes.
pub data Offer { service: Service, frequency: Frequency, onward: Seconds }

// Waiting for the first bus of a set takes `period / total_frequency` seconds, and each line comes
// first in proportion to its frequency. So the expected result is `total_time / total_frequency`.
spec fn total_frequency(set: [Offer]) -> Int { set.sum(offer => offer.frequency) }

spec fn total_time(set: [Offer]) -> Int {
  period + set.sum(offer => offer.frequency * offer.onward)
}

// Anything beats waiting for an empty set, since no bus would ever come.
spec fn beats_waiting(offer: Offer, set: [Offer]) -> Bool {
  offer.onward * total_frequency(set) < total_time(set)
}

// The brief's first rule. It says nothing of ranks, so it doesn't depend on how ties are sorted.
pub spec fn is_worth_boarding(offer: Offer, offers: [Offer]) -> Bool {
  beats_waiting(offer, offers.filter(other => other.onward < offer.onward))
}

// The offers are ranked from the best, and the rider's set is the first `taken` of them.
pub type Choice { pub readonly offers: List<Offer>, pub readonly taken: Size }
  where taken <= offers.size
  claim every later in 0..@offers.size {
    every earlier in 0..later { @offers[earlier].onward <= @offers[later].onward }
  }
  // A line is in the set only if boarding it beats waiting for the better ones.
  claim every rank in 0..@taken { beats_waiting(@offers[rank], @offers[..rank]) }
  // No line is left out that would beat waiting for the set.
  claim every rank in @taken..@offers.size { not beats_waiting(@offers[rank], @offers[..@taken]) }

pub fn Choice.among(offers: [Offer]) -> Choice {
  claim is_permutation(result.offers, offers)

  ranked = offers.sorted_by(offer => offer.onward)
  var taken = 0, frequency = 0, time = period
  while taken < ranked.size and ranked[taken].onward * frequency < time {
    frequency += ranked[taken].frequency
    time += ranked[taken].frequency * ranked[taken].onward
    taken += 1
  }

  Choice { offers: ranked, taken }
}

pub fn Choice.set(self) -> [Offer] {
  claim result == @offers.filter(offer => is_worth_boarding(offer, @offers))

  // It's never a mistake to take the first of them that comes.
  claim every offer in result { @takes_longer_than(offer.onward) }

  prove if @taken > 0 { @takes_longer_than(@offers[@taken - 1].onward) }

  proof the_set_is_what_is_worth_boarding(self)
  proof filter_all(@offers[..@taken], offer => is_worth_boarding(offer, @offers))
  proof filter_none(@offers[@taken..], offer => is_worth_boarding(offer, @offers))
  @offers[..@taken]
}

// How often some bus of the set comes.
pub fn Choice.frequency(self) -> Int {
  claim result == total_frequency(@set())

  @set().sum(offer => offer.frequency)
}

// Whether the expected result of waiting for the set is more than this.
pub spec fn Choice.takes_longer_than(self, seconds: Int) -> Bool {
  seconds * total_frequency(@offers[..@taken]) < total_time(@offers[..@taken])
}

// Whether that result, rounded up, is this. With no line on offer there's nothing to compare.
pub spec fn Choice.takes(self, seconds: Int) -> Bool {
  @offers.is_empty() or (@takes_longer_than(seconds - 1) and not @takes_longer_than(seconds))
}

// The expected time to the destination, with the wait, rounded up. It's none if no line is on
// offer.
pub fn Choice.expected(self) -> Seconds? {
  claim (result is none) == @offers.is_empty()
  claim if result is some(seconds) { @takes(seconds) }

  if @taken == 0 { return none }
  (period + @set().sum(offer => offer.frequency * offer.onward)).ceil_div(@frequency())
}

// The choice that's left to a rider who lets this offer pass, and waits for the better ones.
pub fn Choice.better_than(self, rank: Size) -> Choice {
  require rank < @offers.size
  claim every offer: Offer {
    result.offers.has(offer) == (@offers.has(offer) and offer.onward < @offers[rank].onward)
  }

  Choice.among(@offers.filter(offer => offer.onward < @offers[rank].onward))
}

// Following the rule never costs a rider time: no other set of the lines on offer does better.
pub proof fn no_other_set_is_quicker(choice: Choice, services: [Service]) {
  spec set = choice.offers[..choice.taken]
  spec other = choice.offers.filter(offer => services.has(offer.service))
  claim total_time(set) * total_frequency(other) <= total_time(other) * total_frequency(set)

  if choice.taken > 0 {
    spec time = total_time(set)
    spec frequency = total_frequency(set)

    // The slowest line in the set beats waiting for the rest, so it beats the set's own result too.
    spec last = choice.offers[choice.taken - 1]
    prove beats_waiting(last, choice.offers[..choice.taken - 1])
    set_saves_most(choice.offers, choice.taken, services, time, frequency)
    savings_add_up(set, time, frequency)
    savings_add_up(other, time, frequency)
  }
}

proof fn the_set_is_what_is_worth_boarding(choice: Choice) {
  claim every rank, offer in choice.offers {
    is_worth_boarding(offer, choice.offers) == (rank < choice.taken)
  } by {
    spec ahead = min(rank, choice.taken)
    better_ones_save_most(choice.offers, ahead, offer.onward)
    savings_add_up(choice.offers[..ahead], offer.onward, 1)
    savings_add_up(choice.offers.filter(other => other.onward < offer.onward), offer.onward, 1)
  }
}

// Lines that tie with a time save nothing on it, and slower ones lose.
proof fn better_ones_save_most(offers: [Offer], ahead: Int, time: Int) {
  require 0 <= ahead <= offers.size

  spec by_better = offers.filter(offer => offer.onward < time).sum(offer => saving(offer, time, 1))
  spec by_ahead = offers[..ahead].sum(offer => saving(offer, time, 1))
  claim by_ahead <= by_better
  claim if every rank, offer in offers {
    if rank < ahead { offer.onward <= time } else { offer.onward >= time }
  } {
    by_ahead == by_better
  }

  if offers.size > 0 {
    spec last = offers.size - 1
    better_ones_save_most(offers[..last], min(ahead, last), time)
  }
}

// What a line saves on an expected result of `time / frequency`, weighted by how often it comes.
spec fn saving(offer: Offer, time: Int, frequency: Int) -> Int {
  offer.frequency * (time - offer.onward * frequency)
}

proof fn savings_add_up(set: [Offer], time: Int, frequency: Int) {
  claim set.sum(offer => saving(offer, time, frequency))
    == time * total_frequency(set) - frequency * (total_time(set) - period)

  if set.size > 0 { savings_add_up(set[..set.size - 1], time, frequency) }
}

// Each of the first `taken` offers saves something and none of the rest does, so no set saves more.
proof fn set_saves_most(
  offers: [Offer],
  taken: Int,
  services: [Service],
  time: Int,
  frequency: Int,
) {
  require 0 <= taken <= offers.size
  require every rank in 0..taken { offers[rank].onward * frequency <= time }
  require every rank in taken..offers.size { offers[rank].onward * frequency >= time }

  spec other = offers.filter(offer => services.has(offer.service))
  claim other.sum(offer => saving(offer, time, frequency))
    <= offers[..taken].sum(offer => saving(offer, time, frequency))

  if offers.size > 0 {
    spec last = offers.size - 1
    set_saves_most(offers[..last], min(taken, last), services, time, frequency)
  }
}
