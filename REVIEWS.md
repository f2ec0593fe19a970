# Reviews

## 2027-01-08, at b81dab5

Two small bugs, and none in the brief's three rules or in picking a noodle up. Crossroads is the draft of the ticket's cases: the Egg from A5 to I5, the Tomato over it from E1 to E9, meatballs on B5 and G5, and an olive on E8.

### What was tried

The built page was driven in Chromium, by mouse, keys and emulated touch, in windows 390 to 1920 wide.

- 3,120 random steps in the kitchen, which finished 228 changes to a noodle, agreed with a separately written model on squares, flavors, crossings, toppings and Undo.
- 40 random plates were opened by link. That model agreed on each one's par or refusal, and on random twirls and reloads of the 17 that were served.
- 15 specials were copied, opened by link in a fresh browser and reloaded, and arrived the same. So did names with accents, right-to-left text and a line break.
- On 31 crowded plates, the slowest search took under 6 seconds. With 24 of the longest emoji as its name, a crowded plate's code was under 1,400 characters.
- Also tried: double clicks, held keys, dialogs and Serve while a noodle is held, two tabs in the kitchen, and a thirteenth dish.

### Bugs

**1. A link that's refused closes the kitchen and loses its Undo, while saying that nothing has changed.**

- Input: lay Crossroads. Press E2 with Remove noodle. With the Noodle tool, press A5 and A3, so that the Egg is held. Now put a cut-off link, such as the page's address with `#dish=abc`, in that tab's address bar. The page doesn't reload.
- Right answer: the complaint shows, the kitchen stays open with the Egg held, and Undo can still bring back the Tomato and its olive. README.md says of an unreadable link that "the page says so and nothing changes", and that Undo lasts "until you leave or reload".
- What it did: it said "That link is damaged, so nothing has changed", and showed One Twirl in place of the kitchen. Back in the kitchen, nothing was held and Undo was disabled, so the Tomato and the olive were gone for good. After Empty plate, the whole draft is lost in the same way.

**2. A double click on a dish in the menu takes a twirl on that dish.**

- Input: in a fresh browser, 1280 by 800, open the menu and double-click the name Tricolore. The clicks were 60, 120 or 250 ms apart.
- Right answer: Tricolore at 0 twirls, with meatballs at E5, H2 and E1, as after one click. The player chose a dish, and never aimed at its plate.
- What it did: Tricolore was at 1 twirl, with meatballs at F7, H2 and E4, and a reload kept that. Undo takes it back, but a player who doesn't notice is scored for it.
- It depends on which square is under the button. At that size it also happens on One Twirl and Aglio e Olio, and on both Next dish and Play again after finishing Aglio e Olio. Elsewhere it can give a stray "There's no noodle at F9, so that didn't count."

### For the owner to decide

Each of these was seen, and may be what's wanted.

- **A noodle that's picked up doesn't go down on top at its old crossings,** as README.md's question says. On Crossroads, press A5 and A3: the Egg is drawn over the Tomato at E5. Press A3 again, and it's under it. So the picture while it's held shows an order that the dish won't have.
- **One Enter can replace an unfinished special.** Take a twirl on a special, open a link to Crossroads, and finish that by B5 and F5. The focus is then on Cook a special. Enter replaces the special and its meal, with no question and no Undo.
- **A tab with an old draft overwrites a newer one.** Open the kitchen, empty, in one tab. Lay Crossroads in another, and leave the kitchen there. Type one letter of a name in the first. Crossroads is gone from both, with no warning and no Undo.
- **Holding Z to shorten a noodle runs on into earlier edits, and there's no Redo.** On Crossroads, add meatballs on C5 and D5, pick up E9, and hold Z. The noodle is put back, and then both meatballs go.
- **A thirteenth dish from a link doesn't survive a reload.** The card does say that it isn't kept, but the link has also been taken out of the address, so a reload serves One Twirl.
- **A screen reader is told that a held noodle's squares are bare.** On Crossroads, pick up E9 and aim at E3: it says "E3: bare plate".
- **Some dead ends get no warning,** as the owner has already accepted. After E6 on Two at Once, the card still says to gather the meatballs, and a hint says that there may be a longer finish.
