# Reviews

## 2027-01-09, of 00d4d2f

I drove the built page in Chromium, by mouse and keyboard. I tried locks with − and +, their tips and Undo, two tabs, and going back to a page after another tab had changed the plan. I kept plans under odd names, and with the browser's storage full, which the page warns of. I canceled trials over and over, and ran them on extreme plans, such as nine lines of 39 stops and 60 buses between two stops. None took much over three seconds. I also made 720 random changes of plan in a rush hour, under the project's own watch, and saw no proved rule fail.

I found one small bug.

### Bug: "Trade with" chooses a new line by itself

**Input.** From the first plan:

1. Choose Orange in "Trade with".
2. Click Orange, and close the line. "Trade with" now shows "any line".
3. Draw a new line through Dunes, Quarry and Market, and open it. It's given the spare color, Orange, and 3 buses.
4. Press + on Blue twice.

**Right answer.** "Trade with" stays at "any line". README.md says that a bus comes from the line with fewest riders for each bus "unless you choose a line to trade with". The line that was chosen is closed, and nobody chose the new one.

**What it did.** At step 3, "Trade with" changed to Orange, and the status said only "Opened the Orange line." After step 4 the new line had 1 bus, and Blue's + was disabled, though five other lines had 9 or 10.

A trial's "against" does the same. Choose a kept plan there and delete it, and it shows "no other plan". Keep another plan under that name, and it's chosen.

### For the owner to decide

I saw each of these, but no rule clearly forbids it.

- **A line that the board called new can replace another.** Open a Pink line, click it to redraw it, and press Undo. The board now says "A new Pink line". In a second tab, open a line through Heath, Mint and Ferry, which is also Pink. The first tab's board changes to "The Pink line", but keeps its own stops, and Save replaces the second tab's line with them. The proof that a new line replaces no other covers only a drawing that was begun as new.
- **Saving a redrawn line drops another tab's change to it.** Click Red, and drop Beehives. In a second tab, add Ferry to Red, and save. Then save in the first. Red no longer calls at Ferry, and neither tab warns of it. Here and above, the second tab's Undo is cleared, so only the first can bring the work back.
- **"Add a stop" acts on the first key.** With the list focused but closed, typing "mi" for Mint adds Market, and the down arrow adds Windmill. The list then loses the focus. Opening it first, with Space, works.
