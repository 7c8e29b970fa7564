# Whichever Bus Comes First

This is a city for finding out why a change to one bus line is felt on all the others. It has 39 stops, 17,200 people and 60 buses, and is drawn in the browser by WebGPU. You're its planner, and you draw up to nine lines and divide the buses among them.

For each stop and destination, riders work out which lines are worth boarding. Those lines are their *set*, and they take whichever comes first with room. The day runs through two rush hours and an evening outing, whose venue changes daily.

## Running it

    stet run     # serves it at http://127.0.0.1:8080, for a browser that has WebGPU
    stet prove   # proves the claims
    stet test    # runs the tests, some of which need Chromium

This example begins from the first plan, so press Start over if you've changed it.

1. **Look at a rider's choice.** Click The Orchards, and its journeys fan out over the map like a delta. Click Cider Press on the board under the map, and set "To" to Exchange Square. The board says, "Take Orange or Red, whichever comes first. Expect 17.8 min in all." Orange is quicker, but 54% board Red.
2. **Move buses.** Choose Green in "Trade with", and press Orange's + six times. Orange now comes every 4.3 min, only 39% board Red, and the journey takes 16.4 min. But the forecast for the whole city has gone from 28.7 to 29.4 min.
3. **Try a day,** since the forecast ignores full buses. Press "Try a day…", choose "the fair" and "The first plan", and press "Try a day". After a few seconds it says, "Your plan is 4.9 min worse on the average journey." That's 31.8 min against 26.9. The worst place is Violet toward Shipyard at Boathouse, on a line that you never touched.

You can also click any stop on the map, draw a new line, click a line's name to redraw or close it, lock a line that you've got right, and keep a plan under a name. Drag and zoom the map to count the riders in a bus. `P`, `1`, `2` and `3` set the speed, Escape puts a selection away, and Ctrl+Z undoes.

## What is proved

These rules hold for every input, though a proof says nothing about code that crashes or never ends. The next section says, under the same subjects, where each proof stops.

**Choosing a line** (`choice.stet`, `guide.stet`)

- A line is in a rider's set exactly when boarding it beats waiting for the better ones. No other set of those lines has a shorter expected time.
- Riders are advised to board just those lines, unless they walk, and to stay aboard unless getting off is quicker.

**Boarding** (`town.stet`, `crowd.stet`)

- Riders board only the lines in their set. A bus that pulls in takes everyone who wants it, until it's full with 30. If several are standing at a stop, a rider takes the one of their set that came first and has room.
- When a bus pulls in, those who do best to stay aboard stay, and the rest get off. A bus that's out of service leaves each stop empty.
- Riders left by a full bus keep their place. Newcomers join the back of a queue, a bus takes its riders from the front, and riders who have to step back off a bus get their old places.
- Nobody appears, vanishes or changes destination. Those indoors, waiting, riding and walking always add up to 17,200, and people go indoors only at their destination.

**The fleet** (`plan.stet`, `town.stet`, `bus.stet`)

- The lines' buses always add up to 60, and each line has as many in the town as the plan gives it. A line that's short is sent the emptiest bus that can be spared.
- Changing one line leaves the other lines' calls alone. Moving a bus changes just two lines' numbers, by one each, and never takes a line's last bus. Redrawing a line moves no bus, opening one gives no other line a bus, and closing one takes none from another.
- When a bus is put on its redrawn line, its next two calls keep their order if they're still neighbors and it has yet to make the first.

**Drawing** (`draft.stet`)

- A stop that's added by a click goes where the run is shortest, between two calls or at either end, and the other calls keep their order.
- Saving a drawing never replaces calls that have changed since it began, unless you agree to lose just those calls.
- A new line replaces no other, even if the plan changes while it's being drawn. Nor does a drawing whose line has been removed, which is a new line from then on, even if that color comes back.

**Locks** (`plan.stet`, `locks.stet`)

- A locked line keeps its number of buses when you move a bus, open or redraw a line, or close another one.
- Locks refuse a move only if one of its two lines is locked. They refuse an opening only if no unlocked line can spare a bus, and a closing only if no other line is unlocked.
- A whole plan, as from Undo, clears just the locks of the lines that it removes or gives another number.

**Trials** (`trial.stet`, `outcomes.stet`, `crowding.stet`, `comparison.stet`, `trials.stet`)

- A trial saves nothing, and runs on its own copy of the plan and the outing.
- It counts each of its outing's trips once, and they're the same trips for every plan. Each has arrived, is unfinished or was skipped, and only the skipped have no time.
- "95% end within" is the shortest time that covers at least 95% of the journeys' times. The longest time is right too, as are the total and the count behind the average.
- Only a full bus passes anyone, and it passes just those who are waiting for it. A journey counts as left behind once, however often it's passed. Up to five places with most passes are listed, worst first, each with its worst hour, the earliest if tied.
- Two averages are too close to tell exactly when they're under 30 seconds apart.

**Kept plans** (`shelf.stet`)

- A plan can be kept unless there are six already, or its trimmed name is empty, over 24 characters or used. Keeping or deleting one leaves the others as they were.

## What is only tested

These parts are only tested, and so are the rules in the next section.

- **Choosing a line.** The frequencies, onward times and walks that go into the choice are compared with a full search, on generated plans.
- **Boarding.** A watch checks each step and change of plan (`watching.tests`). It sees that buses make all their calls, that a newcomer is offered the buses at a stop at once, and where and how fast everyone moves. It checks who's left behind, steps back or walks off, who gets off between calls or at a line's end, each queue's order across a change, and the tally of journeys.
- **The fleet.** Tests check which lines give or take buses. The watch checks which buses go out of service, that no others change lines, that each follows its redrawn line, and their spacing, of which only the booking is proved.
- **Drawing.** Tests cover measuring a run, ties and all drags, and that the page notices each removal, asks when it should, and otherwise saves.
- **Locks.** After each event of a page test, every locked line must have its number, and whatever is chosen in "Trade with" or "against" must exist.
- **Trials.** Tests check each trip's start, result and time, that no departure or place is missed, each place's total, tied places and the loads. They also check which plan is called better, by how much, and each neighborhood's change.
- **Kept plans.** Tests check which names count as the same.
- **The page.** Tests check that it uses the proved rules, shows their answers, gives the town each new plan, and saves plans and reads them back. They also cover the forecast and the delta.
- **The picture.** Tests look for water, roofs, lines, buses and their loads, queues, walkers, deltas and nightfall, but not for the boats or the pier.

Two things are checked as the program runs. A saved plan is refused unless it uses the whole fleet, and each line has a bus and at least two calls, with no stop twice. And the neighborhoods' people must add up to 17,200 when the town starts.

## The other rules

### Riders

- Riders have no timetable, so they expect buses at random, which means a wait of one whole gap. Real buses are more regular, so journeys can beat the forecast. Riders don't allow for full buses, so journeys can also be much worse.
- A line that only ties with waiting stays out of the set. Each direction of a line is weighed by itself, so both can be in it.
- Riders walk to a neighboring stop if that beats waiting, so every trip can be made under any plan. Everyone learns of a new plan at once, and may then walk off. Walkers who arrive in the same three seconds join a queue in any order.
- Nobody gives up on a queue, however many full buses pass. A rider counts as left behind only at the stop where a full bus of their set left them.
- A place in a queue belongs to its stop. If a bus is moved, or its line redrawn, while it stands at a stop, those who boarded there step back to their places, and may board again if it still suits them. Anyone who gets off after riding there joins the back, even if a full bus had left them at an earlier stop.
- A trip is skipped if nobody is indoors at its first stop, which can happen after many days, or sooner under a poor plan.

### Buses

- Buses are held so that they start a run at least four fifths of a headway apart, and a change to a line starts that spacing afresh. Riders board a held bus, and stay on it even if another of their set leaves first.
- A bus that's moved lets its riders off at the next stop, and drives empty to its new line.
- When a line is redrawn, its buses go on with their runs, and stop at any new call on their way. One whose next call has been dropped lets off, at the next stop, those who do better to leave it there. One with no call of its run left rejoins the line as a moved bus would.
- In keeping the order of its next two calls, a bus counts a call where it's standing as the first. It keeps that order even on its way to join the line. One that's making for the last call of its run keeps its direction, so it goes on if the line now does.

### Changing the plan

- A line's − gives a bus to the line with most riders for each bus, and its + takes one from the line with fewest, unless another line is chosen in "Trade with". Each line then shows how its forecast of riders changed.
- A new line takes a bus for each of its calls, up to an even share of the fleet, one at a time from whichever line has most. Its board says which lines give them up. A closed line's buses are dealt out to the others. There's no depot, so the last line can't be closed.
- Nothing is chosen in "Trade with" or "against" unless you chose it. Once the chosen line or kept plan is gone, by any means, the choice stays at "any line" or "no other plan", even if Undo brings the line back.
- The plan is saved in the browser, and tabs share it, but the town starts afresh at each visit.
- Undo restores only the plan. It doesn't put the town back, cover a line that's still being drawn, or outlast a reload or another tab's change.

### Drawing

- You click stops to add or drop them, or drag through them. A line that skips stops is an express.
- A drag from a middle call, through new stops, to a neighboring call puts them between those two, in the order dragged. That may be one stretch of a longer drag. Until it gets there, they may show in other places.
- A drag from an end carries that end along, as does one that comes to an end and goes on. A stop that the line already passes becomes a call on the way. Once the drag has crossed the line, new stops go on the nearer end.
- Any other drag adds its stops as clicks would. A run is measured in meters, and if places tie, a stop follows the earliest call that it can.
- If a line's calls differ from when its redrawing began, the board says so and keeps the drawing, and Save asks first. Declining changes nothing. If they change again before you agree, it asks again. If the line is removed while it's asking, neither answer saves the drawing. A change of buses alone asks nothing.

### Locks

- A locked line's − and + are disabled, and it can't be chosen in "Trade with". Locking the line that's chosen there puts the choice back to "any line".
- Other changes choose among the unlocked lines as they otherwise would among all, and the tips and a new line's preview say what will really happen. A new line gets its usual share even if that leaves them one bus each, or else all that they can spare. If locks stop a line from opening or closing, the board says why, and keeps the drawing.
- A locked line stays locked when it's redrawn. Closing it clears its lock, and Undo brings it back unlocked. A new line starts unlocked.
- Undo, Redo, Start over, a kept plan and a change in another tab put exactly their plan in force, and the status names any locks that this clears. It goes on naming those that another tab has cleared until you change the plan here or lock those lines again.
- Locks aren't part of the plan, so setting one isn't a change for Undo or for a trial's results. They belong to one tab, and don't outlast a reload.

### Trials

- A trial runs the plan in force in a separate town, under the same rules, with one outing. It never changes the town on the map, the plan or Undo. It can be compared with a kept plan or the first plan.
- Its buses run empty from 14:00, and 33,800 trips are offered from 16:00 to 16:00 next day. Buses then run until everyone arrives, for at most 24 more hours, and an unfinished trip counts with its time so far.
- Trips and traffic come from two fixed seeds, so the same plan and outing always give the same results.
- A *pass* is one rider left by one full bus of their set, at a *place*, which is a line, direction and stop. Places that tie go in the lines' order, then outbound first, then along the run. They're marked on the map while the trial's board is open.
- Hours go by the clock and run on, so 17:00 on day 2 isn't added to the first 17:00. A bus counts in the hour in which it leaves.
- A line's chart of loads runs from 16:00 to the end of the trial, and has no row for the last call, which no bus leaves in that direction. It shows 0 only if every bus was empty, and 100 only if all were full.
- In a comparison, a neighborhood's change is over the trips from it that arrived under both plans.
- Results stay until another trial finishes or the page is reloaded, so canceling loses nothing. They keep the name that the plan had when the trial began, and are marked out of date whenever the plan in force differs from it.

### Kept plans

- Kept plans outlast reloads and Start over, and tabs share them. Putting one in force is one change, which Undo reverses. Deleting one asks first, since Undo doesn't bring it back.
- A new name counts as used if it differs from a kept one only in case, or in the spaces between its words. A character is what a reader would take for one, such as an emoji.
- When the saved list is read, names that differ only in the spaces between their words all stay, since an older version kept them. A plan that's damaged, or whose name differs from an earlier one only in case, is left out, and is gone for good once the list is next saved. The others stay.

### The map and the boards

- A neighborhood's delta can be narrowed to one destination. It shows where riders would go if every bus had room. A busier channel is wider, but less than in proportion.
- Buses at a stop stand clear of each other, back along the street and then in rows beside it. One that's driving by passes under them.
- From midnight to six, the clock runs faster. The town goes on even if the GPU is lost.
- The boards fit windows from 360 to 1,440 pixels wide, and the first plan's seven lines show without scrolling in one of 1,280 by 720.
- The panel's buttons that open a board, such as a line's name, bring it into view under the map, and move the keyboard's focus there.

## Limits

- Chance alone occasionally puts two trials over 30 seconds apart. Other seeds move the first plan's average by up to about half a minute.
- A bus that's already held keeps its leaving time when its line changes.
- Leaving the drawing board discards the drawing.
- By keyboard, you have to open "Add a stop" before typing.
- On a phone, names cover some stops until you zoom in, and tapping the map doesn't scroll to the board that it opens.
- A line is known only by its color, so one change that gives that color other calls, as a kept plan may, leaves it chosen in "Trade with". If a line is closed and its color reopened while a tab is asleep, it stays chosen in that tab too, and that tab's drawing stays a redrawing.
- A browser has no lock on what it saves, so if two tabs change the plan within a few milliseconds, one change may be lost.

## The code

It's all in site/src, and app.stet puts the page together.

- `rules/` is the world with no page, and has nearly all the claims. Start with choice.stet, and then read guide.stet, town.stet and trial.stet. The lemmas are in `rules/proofs/`.
- `map/` draws the world, starting from scene.stet.
- `page/` has the state and the panels. planner.stet holds the plan, focus.stet holds the selection, world.stet runs each frame, and trials.stet runs a trial in a worker.
- A file's tests are beside it, and app.tests looks at the whole page and its picture. The shared helpers are in `page/helpers.tests` for working the page, `looking.tests` for the picture, and `rules/samples.tests` for plans. Spec functions, plain models and the watch are kept separate from the code that they check, so that one slip can't change both.

The page uses Stet's look, icons, tooltips, shortcuts, gestures, undo, zoom buttons and dialog, and data_table for a trial's figures. It leaves out these parts:

- **zoomable's frame** scales markup, where the map has to be drawn afresh at each zoom.
- **data_table** doesn't suit the lines, a stop's offers or the worst places, which are short lists whose order has a meaning. Nor does it suit a load chart, which has a column for each hour that its trial lasted.
- **combobox** isn't needed for 39 stops, which a plain select groups by neighborhood. MultiSelect's chips and **sortable** would let a person scramble a line's calls.
- **tabs** switch one panel, where a comparison's two buttons switch both the chart and the marks on the map.
- **panes** and **toasts** aren't needed, since the panels size themselves and the status under the lines reports each change.
