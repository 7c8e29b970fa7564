# Whichever Bus Comes First

A river city with 39 stops, 17,200 people and 60 buses, drawn in the browser by WebGPU. You're its planner. For each stop and destination, riders work out which lines are worth boarding, and take whichever comes first with room. So a bus that you add to one line changes the crowds on the others. The day runs through two rush hours and an evening out, whose venue changes daily.

    stet run     # serves it at http://127.0.0.1:8080, for a browser that has WebGPU
    stet prove   # proves the claims
    stet test    # runs the tests, some of which need Chromium

## What you can do

- **Click a neighborhood** to see its journeys fan out and rejoin like a delta, and narrow them to one destination.
- **Click a stop** to see the choice that a rider faces there, and watch it change as you move buses.
- **Move a bus** with a line's − and +. It goes to the line with most riders for each bus, or comes from the one with fewest, unless you choose a line to trade with. Each line then shows how its forecast of riders changed.
- **Draw a line** by clicking stops or dragging through them, or click a line's name to redraw or close it. A line that skips stops is an express. There can be nine lines.
- Drag and zoom the map, far enough to count the riders in a bus. `P`, `1`, `2` and `3` set the speed, Escape puts a selection away, and Ctrl+Z undoes. The plan is kept in the browser, but the town starts afresh at each visit.

## The rules

These are **proved**, for every input:

- **A line is in a rider's set only if boarding it beats the expected result of waiting for the better ones.** No line that would beat waiting for the set is left out, and no other set of the same lines has a shorter expected time. This is proved of any frequencies and onward times (`rules/choice.stet`).
- **The buses on all lines of a plan add up to the fleet.** Moving a bus takes one from one line, gives it to another and changes no other line's share, and is refused if it would leave a line with none (`rules/plan.stet`).
- **Riders left by a full bus keep their place.** Given the destinations that a bus serves, it takes their riders from the head of the queue until it's full or there are no more, and the rest stay in order. Anyone who joins a queue joins at its back (`rules/crowd.stet`).
- **Nobody appears or vanishes:** those indoors, waiting, riding and walking always add up to 17,200. No bus holds more than 30 (`rules/crowd.stet`).

These are **only tested**:

- The frequencies and onward times that the choice is given. Each stop's time is compared with a search of every set of lines and every walk, on generated plans.
- That the running town follows that advice: riders board only the lines in their set, take the first with room, and stay aboard while that's best.
- That the buses on the map match the plan's shares as it changes. A bus that's moved lets its riders off at the next stop, and drives empty to its new line.
- The forecast, the delta, and the page's figures. Tests with a GPU look in the picture for water, roofs, lines, buses and their loads, queues, walkers, deltas and nightfall. They don't look for the boats or the pier.

## Where the brief was silent

- Riders know how often a line runs but have no timetable, so they expect buses at random: a wait of one whole gap between buses. Real buses are more regular, so journeys can beat the forecast. Riders don't allow for full buses, so journeys can also be much worse.
- A line that only ties with waiting stays out of the set.
- Riders walk to a neighboring stop if that beats waiting, so every trip can be made under any plan. Nobody gives up on a queue, but everyone learns of a new plan at once, and may then walk off.
- There's no depot. Every bus is on a line, and the last line can't be closed.
- The delta shows where riders would go if every bus had room. A busier channel is wider, but less than in proportion.
- From midnight to six, the clock runs faster.

## The code

It's all in site/src. `rules/` is the world with no page: start with choice.stet, and then guide.stet and town.stet. `map/` draws it, from scene.stet. `page/` has the state and the panels, and world.stet there runs each frame.

The page uses Stet's look, icons, tooltips, shortcuts, gestures, undo and zoom buttons. It leaves out these parts:

- **zoomable's frame** scales markup, where the map has to be drawn afresh at each zoom.
- **data_table:** the lines and a stop's offers are short lists of bars, whose order is fixed and has a meaning.
- **combobox:** a plain select holds 39 stops, grouped by neighborhood. A line's calls are in route order, which MultiSelect's chips and **sortable** would let a person scramble.
- **panes, dialog and toasts:** the panels have fixed sizes, every change can be undone, and one line of status reports it.
