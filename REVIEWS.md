# Reviews

## 2027-01-09, of 00d4d2f

I drove the built page in Chromium, by mouse and keyboard. I tried locks with − and +, their tips and Undo, two tabs, and going back to a page after another tab had changed the plan. I kept plans under odd names, and with the browser's storage full, which the page warns of. I canceled trials over and over, and ran them on extreme plans, such as nine lines of 39 stops and 60 buses between two stops. None took much over three seconds. I also made 720 random changes of plan in a rush hour, under the project's own watch, and saw no proved rule fail.

I found one small bug.

### Bug: "Trade with" chooses a new line by itself

**Input.** From the first plan:

1. Choose Orange in "Trade with".
2. Click Orange, and close the line. "Trade with" now shows "any line".
3. Draw a new line through Dunes, Quarry and Market, and open it. It's given the spare color, Orange, and 3 buses.
4. Press + on Blue twice.

**Right answer.** "Trade with" stays at "any line". README.md says that a bus comes from the line with fewest riders for each bus "unless you choose a line to trade with". The line that was chosen is closed, and nobody chose the new one.

**What it did.** At step 3, "Trade with" changed to Orange, and the status said only "Opened the Orange line." After step 4 the new line had 1 bus, and Blue's + was disabled, though five other lines had 9 or 10.

A trial's "against" does the same. Choose a kept plan there and delete it, and it shows "no other plan". Keep another plan under that name, and it's chosen.

### For the owner to decide

I saw each of these, but no rule clearly forbids it.

- **A line that the board called new can replace another.** Open a Pink line, click it to redraw it, and press Undo. The board now says "A new Pink line". In a second tab, open a line through Heath, Mint and Ferry, which is also Pink. The first tab's board changes to "The Pink line", but keeps its own stops, and Save replaces the second tab's line with them. The proof that a new line replaces no other covers only a drawing that was begun as new.
- **Saving a redrawn line drops another tab's change to it.** Click Red, and drop Beehives. In a second tab, add Ferry to Red, and save. Then save in the first. Red no longer calls at Ferry, and neither tab warns of it. Here and above, the second tab's Undo is cleared, so only the first can bring the work back.
- **"Add a stop" acts on the first key.** With the list focused but closed, typing "mi" for Mint adds Market, and the down arrow adds Windmill. The list then loses the focus. Opening it first, with Space, works.

## 2027-01-09, of fdb3dc2

This review looked where the one above didn't. In Chromium, I drew and redrew lines by click, drag and touch, dropped stops and added them back, and tapped every stop on a phone, held both ways. I compared plans that differ only in the end that a line was drawn from, opened damaged saved plans, and looked at a delta and at a stop with nine lines. By calling the town's rules, I followed single buses through changes of plan, and ran the first plan for 28 days. Its average journey didn't drift, and at most 33 trips a day were skipped.

I found two bugs, both in redrawing a line.

### Bug: a stop that's dragged into the middle of a line goes to one of its ends

**Input.** From the first plan:

1. Click Red, and drop Bridgefoot and Exchange Square.
2. Drag from Market through Fish Stairs, Eel Point and Customs House to Mint. Streets join each of those to the next.

**Right answer.** Red calls at Beehives, Orchard Green, Cider Press, Cathedral, Market, **Fish Stairs, Eel Point, Customs House,** Mint and Gasworks. README.md says that a line is drawn by "dragging through" stops, and this drag went from one of Red's calls to the next.

**What it did.** Red became **Customs House, Eel Point, Fish Stairs,** Beehives, Orchard Green, Cider Press, Cathedral, Market, Mint and Gasworks. So the three stops are in reverse, at the far end, and joined to Beehives by streets that weren't dragged along. From Market, Red still crosses to Bridgefoot. Clicking the three stops gives the same line.

It also means that a stop that's dropped by mistake can't always be put back. Click Teal, and click Stadium twice. Stadium was between Eel Point and Saltings, and now comes after Pier, so Teal goes from every 7.2 minutes to every 8.6. Dropping it again and dragging through Eel Point, Stadium and Saltings gives the same. Two clicks also move Skylark Way on Yellow, Northgate Arch on Blue, and College Gate on Violet.

The map and the board do show the wrong line before it's saved.

### Bug: redrawing a ring turns a bus back in the middle of its run

**Input.** Open a Pink line through Cathedral, Market, Fish Stairs and Clock Tower. Click Pink, click Cathedral twice, and save. It now calls at Market, Fish Stairs, Clock Tower and Cathedral, so it goes round the block the same way, from the next stop. I drew these lines in the page. I followed the buses by calling the rules, in a town with the page's seed that began with the first line and was given the second at 17:15.

**Right answer.** A bus that's driving from Clock Tower to Fish Stairs goes on to Market, as it does with no redraw. README.md says, "When a line is redrawn, its buses go on with their runs", and those three calls are still in the same order.

**What it did.** That bus turned round at Fish Stairs, which isn't an end of either line, and drove back to Clock Tower and Cathedral. Another, which was going from Fish Stairs to Clock Tower, also turned back, where the new line goes on to Cathedral. The harm is small, since it lasts for one run.

### For the owner to decide

I saw each of these, but no rule clearly forbids it.

- **A trial can call the same service worse.** Redraw Orange with the same six stops, starting from Heath. The preview says ±0 s. Try it against the first plan, with the fair: "Your plan is 0.6 min worse on the average journey", and Northgate is "1.6 min worse". That follows the ticket's 30 seconds, but chance alone can pass that limit. With six buses moved from Green to Orange, reversing Green takes the average from 31.8 minutes to 32.5. The other 26 reversals that I tried moved it by 0.4 or less.
- **On a phone, the board for drawing opens out of sight.** At 390 by 844, scroll down and tap "Draw a new line". The instructions, the stops and "Open the line" are all above the top of the screen, and nothing says to scroll up. "Try a day…" does bring its board into view.
- **A line that's being drawn is lost without a question.** Click a few stops, and then "Try a day…" or another line's name. The drawing is gone. README.md says that Undo doesn't cover it, but not that these discard it.
- **A bus stays held for a headway that its line no longer has.** At 17:15, cut Green to 2 buses, and go back to the first plan ten minutes later. Green is listed as every 7.9 minutes, but one bus stands at Windmill for 28 more, and riders board it and stay while another leaves. README.md says both that "a held bus has come" and that "a change to a line starts its spacing afresh". I saw this by calling the rules.
- **On a phone, names cover stops until you zoom in.** At 390 by 844, tapping Pear Lane selects The Orchards. Held sideways, Fish Stairs and Customs House are covered too. Every stop can be tapped while drawing.
