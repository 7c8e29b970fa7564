# Whichever Bus Comes First

A river city with 39 stops, 17,200 people and 60 buses, drawn in the browser by WebGPU. You're its planner. For each stop and destination, riders work out which lines are worth boarding, and take whichever comes first with room. So a bus that you add to one line changes the crowds on the others. The day runs through two rush hours and an evening out, whose venue changes daily.

    stet run     # serves it at http://127.0.0.1:8080, for a browser that has WebGPU
    stet prove   # proves the claims
    stet test    # runs the tests, some of which need Chromium

## What you can do

- **Click a neighborhood** to see its journeys fan out and rejoin like a delta, and narrow them to one destination.
- **Click a stop** to see the choice that a rider faces there, and watch it change as you move buses.
- **Move a bus** with a line's − and +. It goes to the line with most riders for each bus, or comes from the one with fewest, unless you choose a line to trade with. Each line then shows how its forecast of riders changed.
- **Lock a line** that you've got right, and it keeps its buses while you change the others.
- **Draw a line** by clicking stops or dragging through them, or click a line's name to redraw or close it. A line that skips stops is an express, and a new one says which lines give up buses for it. There can be nine lines.
- **Try a day** to see what the plan in force really does, full buses and all: its figures, its five worst places, and each line's loads by call and hour. Try it against a kept plan or the first plan to see the differences. It takes a few seconds.
- **Keep a plan** under a name, to put it in force again or to try another against it.
- Drag and zoom the map, far enough to count the riders in a bus. `P`, `1`, `2` and `3` set the speed, Escape puts a selection away, and Ctrl+Z undoes. The plan is kept in the browser, but the town starts afresh at each visit.

## The rules

These rules are **proved** for every input, except for the parts that are marked as only tested. Two gaps apply to them all. A proof says nothing about code that crashes or never ends. And it's only tested that the page uses these rules, shows their answers, and saves plans and reads them back.

A rider's *set* is the lines that they're willing to board at a stop.

- **A line is in a rider's set exactly when boarding it beats waiting for the better ones.** No other set of those lines has a shorter expected time. Riders are advised to board just those lines, unless they walk, and to stay aboard unless getting off is quicker. Working out the frequencies, onward times and walks that go into this choice is only tested (`rules/choice.stet`, `rules/guide.stet`).
- **Riders board only the lines in their set, and take the first with room.** A bus that pulls in takes everyone who wants it, until it's full. If several are standing at a stop, a rider takes the one of their set that came first and has room. That buses pull in at all of their calls, and that someone who has just reached a stop is offered the buses there at once, is only tested (`rules/town.stet`).
- **When a bus pulls in, those who do best to stay aboard stay, and the rest get off.** A bus that's out of service leaves each stop empty. Which buses go out of service, and who gets off at the end of a line or between calls, is only tested (`rules/town.stet`).
- **The lines' buses always add up to 60,** and each line has as many in the town as the plan gives it. A line that's short is sent the emptiest bus that can be spared. That no other bus changes lines is only tested (`rules/plan.stet`, `rules/town.stet`).
- **Changing one line leaves the other lines' calls alone.** Moving a bus changes just two lines' numbers, by one each, and never takes a line's last bus. Redrawing a line moves no bus, opening one gives no other line a bus, and closing one takes none from another. Which lines give or take the buses is only tested (`rules/plan.stet`).
- **A stop that's added by a click goes where the run is shortest,** and the other calls keep their order. Measuring a run, settling ties and all drags are only tested (`rules/draft.stet`).
- **Saving a drawing never replaces calls that have changed since it began, unless you agree to lose just those calls.** A line begun with "Draw a new line" replaces no other, even if the plan changes while it's being drawn, and nor does a drawing whose line has been removed. That the page notices each removal, asks when it should, and otherwise saves, is only tested (`rules/draft.stet`).
- **When a bus is put on its redrawn line, its next two calls keep their order if they're still neighbors,** and it has yet to make the first. That the town does this for each bus, and that the bus then makes those calls, is only tested (`rules/bus.stet`).
- **A locked line keeps its number of buses** when you move a bus, open or redraw a line, or close another one. Locks refuse a move only if one of its two lines is locked. They refuse an opening only if no unlocked line can spare a bus, and a closing only if no other line is unlocked. A whole plan, as from Undo, clears just the locks of the lines that it removes or gives another number (`rules/plan.stet`, `rules/locks.stet`).
- **Riders left by a full bus keep their place.** Newcomers join the back of a queue. A bus takes its riders from the front, and the rest stay in order. Riders who have to step back off a bus get their old places. That the right riders step back when the plan changes, and that only those who'd rather walk leave a queue on foot, is only tested (`rules/crowd.stet`).
- **Nobody appears, vanishes or changes destination.** Those indoors, waiting, riding and walking always add up to 17,200, and people go indoors only at their destination. No bus holds more than 30 (`rules/crowd.stet`).
- **A trial counts each of its outing's trips once, and they're the same trips for every plan.** Each has arrived, is unfinished or was skipped, and only the skipped have no time. That each trip starts on time, and gets the right one of those results and the right time, is only tested (`rules/trial.stet`, `rules/outcomes.stet`).
- **"95% end within" is the shortest time that covers at least 95% of the journeys' times.** The longest time is right too, as are the total and the count behind the average (`rules/outcomes.stet`).
- **Only a full bus passes anyone, and it passes just those who are waiting for it.** A journey counts as left behind once, however often it's passed. Up to five places with most passes are listed, worst first, each with its worst hour, the earliest if tied. That no departure or place is missed, each place's total, and the order of tied places are only tested (`rules/town.stet`, `rules/crowding.stet`).
- **Two averages are too close to tell exactly when they're under 30 seconds apart.** Which plan the page otherwise calls better, and by how much, is only tested. So is each neighborhood's change (`rules/comparison.stet`).
- **A plan can be kept unless there are six already, or its trimmed name is empty, too long or used.** Keeping or deleting one leaves the others as they were. Which names count as the same is only tested (`rules/shelf.stet`).
- **A trial saves nothing,** and runs on its own copy of the plan and the outing (`page/trials.stet`).

These are **checked as it runs**:

- A saved plan is refused unless it uses the whole fleet, and each line has a bus and at least two calls, with no stop twice.
- The neighborhoods' people add up to 17,200 when the town starts.

These are **only tested**:

- The frequencies and onward times that the choice is given. Each offer, and each stop's time, is compared with a search of every place to get off, every set of lines and every walk, on generated plans.
- The town as a whole, by a watch that checks every step and change of plan (`rules/watching.tests`). It covers each queue's order across a change of plan, who's marked as left behind, where and how fast people walk and buses drive, that a moved bus goes out of service and a redrawn one goes on with its run, who gets off between calls, and the tally of journeys. It also checks that buses start a run four fifths of a headway apart, of which only the booking is proved. A change to a line starts its spacing afresh, for the buses that aren't already held.
- Whole trials. On generated plans, the fates are checked against where everyone is at the end. Other tests compare the loads with what can be seen in the trial's town, repeat a trial after a reload, and compare the town, the plan and Undo with those of a page that ran none.
- That with no line locked, opening or closing a line gives the plan that it gave before there were locks, on generated plans. With locks, both are compared with a plain model. After each event of a page test, every locked line is checked to have its number, and one test has two tabs make changes at random (`page/locking.tests`).
- That nothing is chosen in "Trade with" or "against" unless you chose it. After each event of a page test, whatever is chosen is checked to exist. Other tests change the plan at random under a choice, and under a drawing (`page/meanwhile.tests`).
- That standing buses are clear of each other, on generated plans and in the picture.
- The forecast, the delta, and the page's figures, and that the page gives the town each new plan. Tests with a GPU look in the picture for water, roofs, lines, buses and their loads, queues, walkers, deltas and nightfall. They don't look for the boats or the pier. Others check that the town goes on when the GPU is lost, that the boards fit windows from 360 to 1,440 pixels wide, that the panel's buttons bring their boards into view on a phone, and that the first plan's seven lines show without scrolling in one of 1,280 by 720.

## Rules that the owner has settled

- **A place belongs to the stop where the rider queued.** When a bus is withdrawn, only those who boarded it at that stop get a place back. Anyone whom it brought from an earlier stop joins the back, even if a full bus had left them there.
- **Nobody gives up on a queue,** however many full buses pass.
- **A held bus has come.** Riders board a bus that's held at the start of its run, and stay on it even if another of their set leaves first.
- **Walkers who arrive together join in any order.** Together means in the same three seconds.
- **Undo restores only the plan, within one visit.** It doesn't put the town back, outlast a reload, or cover a line that's still being drawn.

## Drawing a line

- **"Draw a new line" and a line's name bring the board into view,** under the map, and move the keyboard's focus there.
- **A drag from a middle call, through new stops, to a neighboring call** puts them between those two, in the order dragged. That may be one stretch of a longer drag. Until it gets there, they may show in other places.
- **A drag from an end carries that end along,** as does one that comes to an end and goes on. A stop that the line already passes becomes a call on the way. Once the drag has crossed the line, new stops go on the nearer end.
- **Any other added stop goes where it lengthens the run least,** in meters: between two calls, or at either end. If places tie, it follows the earliest call that it can.
- **If a line's calls differ from when its redrawing began,** for whatever reason, the board says so and keeps the drawing, and Save asks before replacing them. Declining changes nothing. If they change again before you agree, it asks again. A change of buses alone asks nothing.
- **If the line is removed,** the drawing is from then on a new line, even if that color comes back. If Save was asking at the time, neither answer saves it.
- **If a bus's next two calls are still neighbors on its redrawn line,** it makes them in the same order, even if it's on its way to join the line. A bus standing at a call counts that as the first. One that's making for the last call of its run keeps its direction, so it goes on if the line now does.

## Trials and kept plans

- **A trial** runs a plan in a separate town, under the same rules, with one outing. Buses run empty from 14:00. People set out from 16:00 to 16:00 next day, and buses then run until everyone arrives, for at most 24 more hours.
- **It's fair.** For one outing, every plan is offered the same 33,800 trips, and the same plan always gives the same results. It never changes the town on the map, the plan or Undo.
- **Every trip counts once.** It has *arrived*, or is *unfinished* and counts with its time so far, or was *skipped* because nobody was indoors to make it, and has no time.
- **A pass** is one rider left by one full bus of their set, at a *place*: a line, direction and stop. The five places with most are listed, with ties in the lines' order, then outbound first, then along the run. Each has its worst clock hour, the earliest if tied.
- **Results are out of date** whenever the plan in force differs from the one that was tried. They don't outlast a reload.
- **In a comparison,** a neighborhood's change is over the trips from it that arrived under both plans. Overall averages under 30 seconds apart are too close to tell.
- **Up to six plans can be kept,** under different names of 1 to 24 characters, once trimmed. They outlast reloads and Start over, and tabs share them. Putting one in force is one change, which Undo reverses. A damaged one is left out, and the others stay.

## "Trade with" and "against"

- **Nothing is chosen there unless you chose it.** Once the chosen line or kept plan is gone, by any means, the choice stays at "any line" or "no other plan" until you choose again, even if Undo brings the line back.
- A line is known by its color, so one change that only gives that color other calls, as a kept plan may, leaves it chosen. So does closing and reopening it elsewhere while the browser has this tab asleep.

## Locks

- **A locked line keeps its number of buses.** Its − and + are disabled, and it can't be chosen in "Trade with". Locking the line that's chosen there puts the choice back to any line.
- **Other changes pass over it.** Another line's − and +, opening a line and closing one choose among the unlocked lines, as they otherwise would among all. The tips and a new line's preview say what will really happen.
- **It can still be redrawn,** and stays locked, or closed. A new line starts unlocked.
- **A whole plan outranks a lock.** Undo, Redo, Start over, a kept plan and a change in another tab put exactly their plan in force. If that changes a locked line's number or removes the line, its lock is cleared, and the status says so. Other locks stay.
- **Locks aren't part of the plan.** Setting one isn't a change for Undo, and doesn't put a trial's results out of date. They belong to one tab, and don't outlast a reload.

## Where the ticket for locks was silent

- A line can't be closed while all the others are locked, since its buses would have nowhere to go. One can't be opened while no unlocked line has a bus to spare. The board says why, and keeps what's been drawn.
- A new line gets its usual share if the unlocked lines can spare it, even if that leaves them one bus each. Otherwise it gets what they can spare.
- Closing a locked line clears its lock, and Undo brings the line back unlocked.
- The status goes on naming the locks that another tab's changes have cleared, until you change the plan here or lock those lines again.

## Where the brief was silent

- Riders know how often a line runs but have no timetable, so they expect buses at random: a wait of one whole gap between buses. Real buses are more regular, so journeys can beat the forecast. Riders don't allow for full buses, so journeys can also be much worse.
- A line that only ties with waiting stays out of the set. Each direction of a line is weighed by itself, so both can be in it.
- Riders walk to a neighboring stop if that beats waiting, so every trip can be made under any plan. Everyone learns of a new plan at once, and may then walk off.
- A bus that's moved lets its riders off at the next stop, and drives empty to its new line. If a bus is moved, or its line redrawn, while it stands at a stop, those who boarded there step back to their places, and may board it again if it still suits them.
- When a line is redrawn, its buses go on with their runs, and stop at any new call on their way. One whose next call has been dropped lets off, at the next stop, those who do better to leave it there. One with no call of its run left rejoins the line as a moved bus would.
- A rider counts as left behind only at the stop where a full bus of their set left them.
- A trip is skipped if nobody is left indoors at its first stop, which can happen after many days, or sooner under a poor plan.
- There's no depot. Every bus is on a line, and the last line can't be closed.
- The delta shows where riders would go if every bus had room. A busier channel is wider, but less than in proportion.
- From midnight to six, the clock runs faster.

## Where the ticket for trials was silent

- A trial's hours run on from one day into the next, so 17:00 on day 2 isn't added to the first 17:00. A bus counts in the hour in which it leaves.
- A chart runs from 16:00 to the end of the trial, and has no row for a line's last call, which no bus leaves in that direction. It shows 0 only if every bus was empty, and 100 only if all were full.
- Trips and traffic come from two fixed seeds. Other seeds move the first plan's average by up to about half a minute.
- The last results stay until another trial finishes, so canceling loses nothing. Their places are marked on the map while the trial's board is open. They keep the name that the plan had when the trial began.
- Names that differ only in case, or in the spaces between their words, count as the same. Plans that an older version kept under names that differ only in spaces all stay. A character is what a reader would take for one, such as an emoji.
- Deleting a kept plan asks first, since Undo doesn't bring it back. A damaged one is gone for good once the list is next saved.
- Buses at a stop line up back along the street, and then in rows beside it. One that's driving by passes under them.

## Limits

- Chance alone occasionally puts two trials over 30 seconds apart.
- Leaving the drawing board discards the drawing.
- A bus that's already held keeps its leaving time when its line's number of buses changes.
- By keyboard, open "Add a stop" before typing.
- On a phone, names cover some stops until you zoom in.
- On a phone, tapping the map doesn't scroll to the board that it opens.
- If a line is closed and its color reopened while a tab is asleep, that tab's drawing stays a redrawing.
- A browser has no lock on what it saves, so if two tabs change the plan within a few milliseconds, one change may be lost.

## The code

It's all in site/src. `rules/` is the world with no page: start with choice.stet, and then guide.stet, town.stet and trial.stet. The plan's, the crowd's and the town's lemmas are in `rules/proofs/`. `map/` draws it, from scene.stet. `page/` has the state and the panels, where world.stet runs each frame and trials.stet runs a trial in a worker.

The page uses Stet's look, icons, tooltips, shortcuts, gestures, undo and zoom buttons, its dialog to confirm a deletion or a Save, and data_table for a trial's figures. It leaves out these parts:

- **zoomable's frame** scales markup, where the map has to be drawn afresh at each zoom.
- **data_table, elsewhere:** the lines, a stop's offers and the worst places are short lists whose order is fixed and has a meaning. A load chart is a shaded grid, with a column for each hour that its trial lasted, where data_table's columns are a record's fields.
- **combobox:** a plain select holds 39 stops, grouped by neighborhood. A line's calls are in route order, which MultiSelect's chips and **sortable** would let a person scramble.
- **tabs:** a comparison's two buttons also switch the marks on the map and the chart, which aren't in one panel.
- **panes and toasts:** the panels size themselves, and the status under the lines reports each change.
