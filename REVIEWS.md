# Reviews

## 2027-01-09, at 330441a

One small bug was found. No plan or recorded step broke a computer, lost a game or a part, or had a wrong price.

### What was tried

On the built page, in Chromium:

- 177 steps were recorded in random order, in 60 random rooms of 2 to 20 computers with spares and unticked games, at desktop and phone widths. A separate model followed each step's lines, and always agreed with the cafe that was saved. Undo and Redo were exact, and no cable lay on another.
- A double click on "Record this step", two tabs, killing the browser after a step, and replacing the cafe and getting it back.
- Backups that were cut short, doubled, empty or overloaded, or that had a repeated id or a byte order mark. Odd names and budgets.
- Rooms of 40 to 104 computers, with up to 30 games. The slowest search took 4 seconds.
- Each of README.md's six limits.

Through the rules alone, 1,262 plans in 121 rooms were followed a step at a time, once in order and once in random order.

### Bug: an open editor brings back a computer or a game that another tab removed

- **Input.** In the sample, open Computers in two tabs. In the first, click "Edit PC 1". In the second, remove PC 1, and add its Habagat 45 to the shelf. In the first, click Save.
- **Right answer.** PC 1 stays removed, and the editor says that it was changed in another tab, as it does for any other change. README.md says that an edit "never undoes a change from another tab".
- **What it did.** The editor said "It all fits, and draws 241 W." Save put PC 1 back, after PC 8, with no warning. Its one Habagat 45 was then both in PC 1 and on the shelf.
- The same happens after "Start with an empty cafe" in the second tab, and for a game. Moon Eater, unticked and then removed, came back ticked.
- A test in cafe.tests expects a save to bring back a machine that has gone, so it and README.md disagree.

### For the owner to decide

The ticket or README.md allows each of these, but each can cost money or seats. Unless it's said otherwise, a room has the sample's games, an empty shelf, ₱8,000 and "One or two" parts. A computer is given as its board, case, processor, sticks in GB, card and supply in watts.

**1. A step that's done early can spoil the rest of its plan, with no warning.** In random order, 7 of the 1,262 plans ended short of their seats, with all their parts bought and every free plan taken afterwards. In 7 more, no offer ever bought just what was left to buy. In the plan's own order, neither happened. Should such a step wait, or warn?

| | Board | Case | Processor | Sticks | Card | Supply |
|-|-|-|-|-|-|-|
| PC 1 | Narra Plus | Kubo Slim | Kalabaw Max | 8 | none | 450 |
| PC 2 | Molave D3 | Bahay Mid | Tamaraw 4 | 4 | Habagat 40 Mini | 350 |
| PC 3 | Narra Plus | Kubo Cube | Kalabaw Quad | 4 | Amihan 30 Slim | 350 |

Tick trades, and choose the Habagat 40 Mini: +3 seats for ₱3,600. Record "Open PC 3" and then "Open PC 1". The trade is no longer offered, so ₱3,600 has gained 2 seats, which the trade alone gave for nothing.

**2. A step that's done early can buy a supply that's never needed.**

| | Board | Case | Processor | Sticks | Card | Supply |
|-|-|-|-|-|-|-|
| PC 1 | Narra Plus | Kubo Slim | Kalabaw Quad | 2 | Amihan 30 Slim | 250 |
| PC 2 | Molave D3 | Bodega Tower | Tamaraw 4 | 2 | Habagat 40 Mini | 250 |
| PC 3 | Molave D4 | Bahay Mid | Tamaraw 4 | 4 | none | 250 |
| PC 4 | Narra Plus | Bahay Mid | Kalabaw Quad | 4 | none | 250 |

Tick trades, choose the Tanda 2 GB DDR3 with the Lakas 350 W, record step 3, and mark the plan that follows as done. PC 4 ends up drawing 128 W from a ₱950 supply, when its own was safe up to 200 W. Step 3 also said "Now runs Tikbalang Tactics", which PC 4 never does. Such a line is often untrue for a while if its step goes before a trade, and the page doesn't say so.

**3. After a step, the rest of a plan can be split up, or drop out of the ranking.** That happened to 73 of the 1,262 plans even in their own order, though all their seats could still be had from other offers. In the sample, choose the Tanda 4 GB DDR4 with the Amihan 30 Slim, and record step 2. The chosen plan no longer has the step in PC 7, which is now an offer of its own. In 5 of the 73, no offer bought what was left to buy, so the page chose another without saying so. An owner who has already been to the shop may be shown a different part to buy.

**4. Limit 1 can put the best buy last.**

| | Board | Case | Processor | Sticks | Card | Supply |
|-|-|-|-|-|-|-|
| PC 1 | Yakal Pro | Bodega Tower | Agila 600 | 8, 8 | Habagat 45 | 450 |
| PC 2 | Molave D3 | Bahay Mid | Tamaraw 2 | 4, 4 | Habagat 40 Mini | 350 |
| PC 3 | Molave D3 | Kubo Cube | Tamaraw 2 | 4, 4 | none | 250 |

The Bagyo 60 is ranked last, with +1 seat for ₱4,200, whether or not trades are ticked. Handing each card down one computer gives +4 seats, at ₱1,050 a seat. "Best value" is ₱1,200 a seat. SPEC.md ranks a purchase by its whole chain, so this limit is the furthest from it.

**5. The other limits do as README.md says.**

- **Limit 2.** In the sample, the Habagat 45 in PC 2 comes with a ₱950 supply until trades are ticked.
- **Limit 3.** In the room of the test of a supply's twin, with ₱20,000, no offer gains over 2 seats.
- **Limit 4.** Take one Yakal Mini, Bahay Mid, Agila 200G, 4, none, 250, with a spare 4 GB DDR4 stick and just Aswang Nights. Nothing is offered, and nothing hints at the spare. An Agila 400G, a Habagat 40 Mini and the spare would do, for ₱7,000.
- **Limit 5.** In one room of four, trades gain 2 seats, and with one of the computers removed they gain 3.
- **Limit 6.** Take a Molave D4, Kubo Cube, Tamaraw 4, 4, none, 250, and a Narra Mini, Kubo Slim, Kalabaw Max, 2, Amihan 30 Slim, 250. Two seats cost ₱700 with trades unticked, and ₱1,150 with them ticked.

**6. The floor plan cuts names to 12 characters.** If the computers are "Computer No. 1" to "Computer No. 8", every desk reads "Computer No…". The steps have the full names.

## 2027-01-09, second review, at 7f1eebd

Two bugs were found, and the first can cost the owner money. No plan broke a computer, lost a game or a part, or had a wrong price. The code hasn't changed since the review above, so its bug is still open.

### What was tried

This review looked at what the first didn't: spares, the catalog, the message and "Mark as done". On the built page, in Chromium:

- 159 plans were copied as a message and marked as done, month after month, in 40 random rooms of 3 to 14 computers, half of them with trades. A separate model followed each message, and always agreed with the headline and with the cafe that was saved.
- 2,156 of the catalog's verdicts all matched that model. Its sorting and searching were tried too.
- Blocked storage, an unreadable save, a dropped connection, Back while a question is open, and Undo in a tab that had missed another's change.
- Both editors, with huge needs, odd names and a change to a smaller board. A backup of those names was downloaded, and opened twice.
- Widths from 320 to 1,024 px, and the keyboard. A room of 60 computers, 40 games and well over 100 spares took 3 seconds.

Through the rules alone, 10,000 random rooms of up to eight were searched again with their computers shuffled, and with one more spare. Shuffling never changed the most seats for a price, and nor did ticking trades lower it in a room that had none to make. Another 20,000 rooms, of two to five computers, were searched for bug 1.

The rooms below have the sample's games, ₱8,000, "One or two" parts and trades unticked, unless it's said otherwise. Their computers are given as in the first review.

### Bug 1: a spare hides the best chain, so the page sells seats that are free

| | Board | Case | Processor | Sticks | Card | Supply |
|-|-|-|-|-|-|-|
| PC 1 | Narra Plus | Bahay Mid | Kalabaw Quad | 2, 2 | Habagat 45 | 350 |
| PC 2 | Molave D3 | Bahay Mid | Tamaraw 2 | 2, 2 | Habagat 45 | 350 |

- **Input.** That room, with two Tanda 4 GB DDR3 on the shelf.
- **Right answer.** +4 seats, free. Both spares go in PC 2, and its two old sticks go in PC 1. With an empty shelf, the page ranks that very chain first, buying both sticks for ₱1,400. README.md pairs parts that "gain more together than apart", and these gain 4 together and 3 apart. None of its six limits covers this.
- **What it did.** The only free plan was +2 seats, and the only offer of +4 cost ₱1,750. Marking the free plans as done, one after the other, gave 3 seats, and the fourth then cost ₱700.
- **With one spare,** the chain should cost ₱700. It isn't offered, with or without trades, and the catalog has a dash for what that stick adds. Four seats cost ₱1,400 or more.
- It isn't only sticks, or only twins. In 22 of the 20,000 rooms, a chain with a spare gained more for its price than the page's offers could, even taking up to four of them in a row.
- The slow model in model.tests pairs spares by the same rule, so comparing the two won't show this.

### Bug 2: a computer hands a stick down to itself

| | Board | Case | Processor | Sticks | Card | Supply |
|-|-|-|-|-|-|-|
| PC 1 | Narra Plus | Bodega Tower | Kalabaw Max | 2 | Habagat 40 Mini | 350 |
| PC 2 | Molave D3 | Bodega Tower | Tamaraw 6 | 8 | Amihan 15 | 250 |
| PC 3 | Yakal Mini | Bahay Mid | Agila 600 | 8 | Habagat 45 | 350 |
| PC 4 | Molave D3 | Bahay Mid | Tamaraw 2 | 2 | Bagyo 65 Eco | 350 |
| PC 5 | Narra Mini | Bahay Mid | Kalabaw Duo | 8, 4 | Habagat 45 | 350 |
| PC 6 | Narra Plus | Bahay Mid | Kalabaw Quad | 8 | Amihan 30 Slim | 250 |

- **Input.** That room, with a Kidlat 80 on the shelf. Choose the second offer, the Tanda 4 GB DDR3 with the spare.
- **Right answer.** PC 1 has three free slots, so its 2 GB stick stays in. No route goes from a computer to itself: the ticket for trades called "PC 1 & PC 1" a fault, and a test in story.tests says that it never happens.
- **What it did.** The card reads "PC 1 → PC 1 & PC 3 → PC 1 → PC 6 → PC 2". Step 1 opens PC 1 and says "Take out Tanda 2 GB DDR3 for PC 1". Step 3 opens it again and says "Put in Tanda 2 GB DDR3 from PC 1".
- The plan's seats and price are right, and this was seen in just one of the 30,000 rooms.

### For the owner to decide

README.md allows each of these.

**1. Until a free plan is marked as done, the purchases beside it can be the wrong ones.** An owner who shops first could pay for a seat that his spare gives. Should the page say to do the free plan first?

| | Board | Case | Processor | Sticks | Card | Supply |
|-|-|-|-|-|-|-|
| PC 1 | Molave D3 | Bahay Mid | Tamaraw 2 | 2 | none | 250 |
| PC 2 | Yakal Mini | Kubo Slim | Agila 400G | 4 | none | 250 |

List just the sample's first three games, and shelve a Tanda 4 GB DDR4, which gives PC 2 a seat for nothing. The catalog's first row is the Tanda 8 GB DDR4, at ₱1,950 a seat. That's the same seat, and neither the row nor its offer says that it's free. The cheapest purchase that adds another, a Tanda 2 GB DDR3 with an Amihan 15 for ₱1,550, is only listed once the free plan is done.

**2. One spare takes its model out of the catalog's figures.** Take three of Yakal Mini, Bahay Mid, Agila 400G, 4, Habagat 45, 350, and one spare Tanda 4 GB DDR4. That stick's row says "3 PCs", but has dashes for its chain, and no offer buys one. Once the free plan is done, it's +3 seats for ₱1,150.

**3. A reload forgets the chosen offer, even partway through its plan.** In the sample, choose the Tanda 4 GB DDR4 with the Amihan 30 Slim, and record step 1. The Amihan 30 Slim is chosen, but after a reload it's the Bagyo 60, at ₱5,600. The ticket expects a plan to take days, and nothing then says which one was under way.

**4. Smaller things.**

- The address /index.html says "There's nothing at this address", which matters if a host links to the page that way.
- "PC  2", with two spaces, is accepted beside "PC 2", and the two look the same on the page.
- After a step or a plan is recorded from the keyboard, nothing has the focus.
