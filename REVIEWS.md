# Reviews

## 2027-01-09, at 330441a

One small bug was found. No plan or recorded step broke a computer, lost a game or a part, or had a wrong price.

### What was tried

On the built page, in Chromium:

- 177 steps were recorded in random order, in 60 random rooms of 2 to 20 computers with spares and unticked games, at desktop and phone widths. A separate model followed each step's lines, and always agreed with the cafe that was saved. Undo and Redo were exact, and no cable lay on another.
- A double click on "Record this step", two tabs, killing the browser after a step, and replacing the cafe and getting it back.
- Backups that were cut short, doubled, empty or overloaded, or that had a repeated id or a byte order mark. Odd names and budgets.
- Rooms of 40 to 104 computers, with up to 30 games. The slowest search took 4 seconds.
- Each of README.md's six limits.

Through the rules alone, 1,262 plans in 121 rooms were followed a step at a time, once in order and once in random order.

### Bug: an open editor brings back a computer or a game that another tab removed

- **Input.** In the sample, open Computers in two tabs. In the first, click "Edit PC 1". In the second, remove PC 1, and add its Habagat 45 to the shelf. In the first, click Save.
- **Right answer.** PC 1 stays removed, and the editor says that it was changed in another tab, as it does for any other change. README.md says that an edit "never undoes a change from another tab".
- **What it did.** The editor said "It all fits, and draws 241 W." Save put PC 1 back, after PC 8, with no warning. Its one Habagat 45 was then both in PC 1 and on the shelf.
- The same happens after "Start with an empty cafe" in the second tab, and for a game. Moon Eater, unticked and then removed, came back ticked.
- A test in cafe.tests expects a save to bring back a machine that has gone, so it and README.md disagree.

### For the owner to decide

The ticket or README.md allows each of these, but each can cost money or seats. Unless it's said otherwise, a room has the sample's games, an empty shelf, ₱8,000 and "One or two" parts. A computer is given as its board, case, processor, sticks in GB, card and supply in watts.

**1. A step that's done early can spoil the rest of its plan, with no warning.** In random order, 7 of the 1,262 plans ended short of their seats, with all their parts bought and every free plan taken afterwards. In 7 more, no offer ever bought just what was left to buy. In the plan's own order, neither happened. Should such a step wait, or warn?

| | Board | Case | Processor | Sticks | Card | Supply |
|-|-|-|-|-|-|-|
| PC 1 | Narra Plus | Kubo Slim | Kalabaw Max | 8 | none | 450 |
| PC 2 | Molave D3 | Bahay Mid | Tamaraw 4 | 4 | Habagat 40 Mini | 350 |
| PC 3 | Narra Plus | Kubo Cube | Kalabaw Quad | 4 | Amihan 30 Slim | 350 |

Tick trades, and choose the Habagat 40 Mini: +3 seats for ₱3,600. Record "Open PC 3" and then "Open PC 1". The trade is no longer offered, so ₱3,600 has gained 2 seats, which the trade alone gave for nothing.

**2. A step that's done early can buy a supply that's never needed.**

| | Board | Case | Processor | Sticks | Card | Supply |
|-|-|-|-|-|-|-|
| PC 1 | Narra Plus | Kubo Slim | Kalabaw Quad | 2 | Amihan 30 Slim | 250 |
| PC 2 | Molave D3 | Bodega Tower | Tamaraw 4 | 2 | Habagat 40 Mini | 250 |
| PC 3 | Molave D4 | Bahay Mid | Tamaraw 4 | 4 | none | 250 |
| PC 4 | Narra Plus | Bahay Mid | Kalabaw Quad | 4 | none | 250 |

Tick trades, choose the Tanda 2 GB DDR3 with the Lakas 350 W, record step 3, and mark the plan that follows as done. PC 4 ends up drawing 128 W from a ₱950 supply, when its own was safe up to 200 W. Step 3 also said "Now runs Tikbalang Tactics", which PC 4 never does. Such a line is often untrue for a while if its step goes before a trade, and the page doesn't say so.

**3. After a step, the rest of a plan can be split up, or drop out of the ranking.** That happened to 73 of the 1,262 plans even in their own order, though all their seats could still be had from other offers. In the sample, choose the Tanda 4 GB DDR4 with the Amihan 30 Slim, and record step 2. The chosen plan no longer has the step in PC 7, which is now an offer of its own. In 5 of the 73, no offer bought what was left to buy, so the page chose another without saying so. An owner who has already been to the shop may be shown a different part to buy.

**4. Limit 1 can put the best buy last.**

| | Board | Case | Processor | Sticks | Card | Supply |
|-|-|-|-|-|-|-|
| PC 1 | Yakal Pro | Bodega Tower | Agila 600 | 8, 8 | Habagat 45 | 450 |
| PC 2 | Molave D3 | Bahay Mid | Tamaraw 2 | 4, 4 | Habagat 40 Mini | 350 |
| PC 3 | Molave D3 | Kubo Cube | Tamaraw 2 | 4, 4 | none | 250 |

The Bagyo 60 is ranked last, with +1 seat for ₱4,200, whether or not trades are ticked. Handing each card down one computer gives +4 seats, at ₱1,050 a seat. "Best value" is ₱1,200 a seat. SPEC.md ranks a purchase by its whole chain, so this limit is the furthest from it.

**5. The other limits do as README.md says.**

- **Limit 2.** In the sample, the Habagat 45 in PC 2 comes with a ₱950 supply until trades are ticked.
- **Limit 3.** In the room of the test of a supply's twin, with ₱20,000, no offer gains over 2 seats.
- **Limit 4.** Take one Yakal Mini, Bahay Mid, Agila 200G, 4, none, 250, with a spare 4 GB DDR4 stick and just Aswang Nights. Nothing is offered, and nothing hints at the spare. An Agila 400G, a Habagat 40 Mini and the spare would do, for ₱7,000.
- **Limit 5.** In one room of four, trades gain 2 seats, and with one of the computers removed they gain 3.
- **Limit 6.** Take a Molave D4, Kubo Cube, Tamaraw 4, 4, none, 250, and a Narra Mini, Kubo Slim, Kalabaw Max, 2, Amihan 30 Slim, 250. Two seats cost ₱700 with trades unticked, and ₱1,150 with them ticked.

**6. The floor plan cuts names to 12 characters.** If the computers are "Computer No. 1" to "Computer No. 8", every desk reads "Computer No…". The steps have the full names.
