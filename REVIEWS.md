# Reviews

## 2027-01-08, at b81dab5

Two small bugs, and none in the brief's three rules or in picking a noodle up. Crossroads is the draft of the ticket's cases: the Egg from A5 to I5, the Tomato over it from E1 to E9, meatballs on B5 and G5, and an olive on E8.

### What was tried

The built page was driven in Chromium, by mouse, keys and emulated touch, in windows 390 to 1920 wide.

- 3,120 random steps in the kitchen, which finished 228 changes to a noodle, agreed with a separately written model on squares, flavors, crossings, toppings and Undo.
- 40 random plates were opened by link. That model agreed on each one's par or refusal, and on random twirls and reloads of the 17 that were served.
- 15 specials were copied, opened by link in a fresh browser and reloaded, and arrived the same. So did names with accents, right-to-left text and a line break.
- On 31 crowded plates, the slowest search took under 6 seconds. With 24 of the longest emoji as its name, a crowded plate's code was under 1,400 characters.
- Also tried: double clicks, held keys, dialogs and Serve while a noodle is held, two tabs in the kitchen, and a thirteenth dish.

### Bugs

**1. A link that's refused closes the kitchen and loses its Undo, while saying that nothing has changed.**

- Input: lay Crossroads. Press E2 with Remove noodle. With the Noodle tool, press A5 and A3, so that the Egg is held. Now put a cut-off link, such as the page's address with `#dish=abc`, in that tab's address bar. The page doesn't reload.
- Right answer: the complaint shows, the kitchen stays open with the Egg held, and Undo can still bring back the Tomato and its olive. README.md says of an unreadable link that "the page says so and nothing changes", and that Undo lasts "until you leave or reload".
- What it did: it said "That link is damaged, so nothing has changed", and showed One Twirl in place of the kitchen. Back in the kitchen, nothing was held and Undo was disabled, so the Tomato and the olive were gone for good. After Empty plate, the whole draft is lost in the same way.

**2. A double click on a dish in the menu takes a twirl on that dish.**

- Input: in a fresh browser, 1280 by 800, open the menu and double-click the name Tricolore. The clicks were 60, 120 or 250 ms apart.
- Right answer: Tricolore at 0 twirls, with meatballs at E5, H2 and E1, as after one click. The player chose a dish, and never aimed at its plate.
- What it did: Tricolore was at 1 twirl, with meatballs at F7, H2 and E4, and a reload kept that. Undo takes it back, but a player who doesn't notice is scored for it.
- It depends on which square is under the button. At that size it also happens on One Twirl and Aglio e Olio, and on both Next dish and Play again after finishing Aglio e Olio. Elsewhere it can give a stray "There's no noodle at F9, so that didn't count."

### For the owner to decide

Each of these was seen, and may be what's wanted.

- **A noodle that's picked up doesn't go down on top at its old crossings,** as README.md's question says. On Crossroads, press A5 and A3: the Egg is drawn over the Tomato at E5. Press A3 again, and it's under it. So the picture while it's held shows an order that the dish won't have.
- **One Enter can replace an unfinished special.** Take a twirl on a special, open a link to Crossroads, and finish that by B5 and F5. The focus is then on Cook a special. Enter replaces the special and its meal, with no question and no Undo.
- **A tab with an old draft overwrites a newer one.** Open the kitchen, empty, in one tab. Lay Crossroads in another, and leave the kitchen there. Type one letter of a name in the first. Crossroads is gone from both, with no warning and no Undo.
- **Holding Z to shorten a noodle runs on into earlier edits, and there's no Redo.** On Crossroads, add meatballs on C5 and D5, pick up E9, and hold Z. The noodle is put back, and then both meatballs go.
- **A thirteenth dish from a link doesn't survive a reload.** The card does say that it isn't kept, but the link has also been taken out of the address, so a reload serves One Twirl.
- **A screen reader is told that a held noodle's squares are bare.** On Crossroads, pick up E9 and aim at E3: it says "E3: bare plate".
- **Some dead ends get no warning,** as the owner has already accepted. After E6 on Two at Once, the card still says to gather the meatballs, and a hint says that there may be a longer finish.

## 2027-01-08, again, at 8e05df5

Two more small bugs, which both need two tabs. None was found in the brief's rules, the hints or the specials. The code hasn't changed since the review above, so its two bugs are still open.

### What was tried

This looked where that review didn't. The built page was driven in Chromium, by mouse, keys and emulated touch.

- **Hints.** On all sixteen dishes, 115 twirls and 78 hints agreed with a separately written model. Each hint began a shortest finish, and each "no finish within" was true. After every possible first twirl on the two dishes of par 5, the slowest hint took about 6 seconds.
- **Specials.** In a scratch test, 300 new seeds each gave a special that could be finished, and that read back from its kept form and its link.
- **Odd addresses.** 21 were opened, with a query, a subfolder, bad escapes, deeply nested JSON, 300,000 toppings, an empty noodle, and markup or broken text as the name. None broke the page.
- **Storage** was blocked, filled to the browser's real limit, freed again, and cleared from another tab.
- **Back and Forward,** including a page that the browser had frozen while another tab won a dish, cooked a special or removed a dish. Nothing was overwritten.
- Also tried: 250 random presses, keys, waits and resizes with the animation on, a pinch on the plate, a name typed by an input method, Caps Lock, double clicks on Menu and Kitchen, dark mode, and phones on their side.

### Bugs

**1. When another tab replaces a special, the card doesn't say so until the next move.**

- Input: cook a special, and take one twirl on it. Open the page in a second tab, and cook another there. Go back to the first tab and read the card. Then reload.
- Right answer: the card says that this special is no longer kept. README.md says of a special that another tab has replaced that "The card says so then". The card does say so at once when another tab removes one of My dishes. This is the player's last chance to finish it or copy its link.
- What it did: there was no warning, even after 5 seconds, or after opening and closing the menu. The reload served the other tab's special, and the first was gone for good. In a run with another twirl in place of the reload, the warning came only after that twirl.

**2. A tab forgets the dish that was chosen in it, if that dish was already showing.**

- Input: in a fresh browser, open the menu and choose One Twirl. In a second tab, choose Carbonara. Reload the first tab.
- Right answer: One Twirl. README.md says that "A tab reloads the dish that was last chosen or played in it".
- What it did: it served Carbonara. The same happened to a new tab that opened on a half-eaten Tricolore, and in which Tricolore was then chosen. No meal is lost.

### For the owner to decide

Each of these was seen, and may be what's wanted.

- **A drag that cuts a corner loses the whole noodle.** Drag from B3 to F3, straight on to G4, and down to G8. Nothing is laid, not even B3 to F3, and the card says "Each square of a noodle has to be beside the last." In a window 390 wide, a finger that rounded that corner in six different curves lost 2 of 12 drags when slow, and 5 of 12 when fast.
- **Stars that can't be kept get no warning of their own.** With storage full, finish One Twirl. The card says only that the meal couldn't be kept, and the menu shows 3 of 48 stars. After a reload it shows 0.
- **A dish's "isn't kept" warning can go while its meal is still unkept.** Twirl B5 on Crossroads. In a second tab, remove Crossroads, and then open its link. The first tab shows 1 twirl and no warning, but a reload gives 0 twirls.
