import ./inherited
import ./samples

fn locks_on(colors: [Color]) -> Locks {
  var locks = Locks()
  for color in colors { locks.toggle(inherited.plan(), color) }
  locks
}

expect locks_on([:blue, :red]).colors() == [:red, :blue]
expect locks_on([:blue, :red, :blue]).colors() == [:red]

// The first plan has no Pink line.
expect locks_on([:pink]).colors() == []

test "a new plan clears the locks of lines that gain, lose or go, but not of one that's redrawn" {
  var locks = locks_on([:violet, :green, :orange, :red])
  expect locks.yield_to(samples.edited([:draw(:red, [:dunes, :pier])])) == []
  expect locks.yield_to(samples.more_orange()) == [:orange, :green]
  expect locks.colors() == [:red, :violet]
  expect locks.yield_to(samples.plan_of([(:red, 9, [:dunes, :pier]), (:pink, 51, [:mint, :heath])]))
    == [:violet]

  // A lock doesn't come back with its number.
  expect locks.yield_to(inherited.plan()) == [] and locks.colors() == [:red]
}
