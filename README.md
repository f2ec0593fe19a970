# One Twirl of Spaghetti

A puzzle on a plate. Plant a fork in a square and twirl it. Every noodle there is reeled in from both ends, and whatever rides on it comes along. Gather all the meatballs into one square, with no olive, in as few twirls as you can. There are sixteen dishes on the menu, and the chef will invent more.

    stet run --watch    # serves it at http://127.0.0.1:8080
    stet test           # needs Node 22.15 or later, and Chromium
    stet prove
    stet release        # writes the site to site/dist

Point at a square to see what a twirl would do, and click to make it. With a finger, slide to aim and lift to twirl. With keys, aim with the arrows and press Enter. Z undoes, R starts over, H asks for a hint and M opens the menu.

The page is written in Stet, whose pages are experimental. It has only been tried in Chromium.

## How the brief was read

[SPEC.md](SPEC.md) leaves these open.

- **A mouthful is one square** that has every meatball and no olive when a twirl ends. Toppings that reach the fork stay on the plate until then. An olive that shares a square with a meatball stops play until it's undone.
- **A twirl is three pulls.** In each, both ends come one square nearer, until they reach the fork. The piece under the fork goes last, and what's left of a noodle stays in one piece.
- **A rider drops off** where its noodle dives under another, since the other is then the uppermost strand beneath it.
- **Noodles cross in pairs,** at right angles, and none crosses itself.
- **Par is the fewest twirls possible.** It earns three stars, one twirl more earns two, and any other finish earns one. A bare square, Undo and hints cost nothing.
- **A hint** follows the dish's known solution. Once you've left that, it looks three twirls ahead, so it can miss a longer finish.
- **The browser keeps** your best score for each dish on the menu, and the sound switch. It doesn't keep specials or a half-eaten plate, and a reload serves the first dish that you haven't finished.

## What's proved

These hold for every plate and every square. The claims are in [site/src/rules](site/src/rules).

- **Each noodle's length on the plate plus its length on the fork never changes,** in a pull or a whole twirl.
- **A topping moves only with the uppermost strand beneath it.** In each pull it goes one square along that strand toward the fork, if the fork has caught that strand and it isn't there yet. Otherwise it stays put.
- **Strands keep their over-and-under order at every crossing that remains,** in a pull or a whole twirl.
- A pull takes just the loose ends of the noodles under the fork, and leaves the other noodles alone.
- A pull never loses a topping, parts two that share a square, or takes the last noodle from under one that isn't at the fork.
- A plate counts as a mouthful exactly when one square has every meatball and no olive.
- A twirl is counted exactly when the meal isn't over and the square has a noodle. Otherwise nothing changes.
- Recording a score never loses an earlier one, or makes it worse.

## What's only tested

- That a twirl is three pulls, and that no plate is served with two strands level at a crossing.
- That every dish on the menu can be finished in par and no sooner. This relies on the solver, which is compared with brute force on 24 random plates. The chef's inventions are checked on a sample.
- Hints, the warning that the meatballs are cut off, stars, Undo and saving.
- The picture, its animation and the controls. Page tests play every dish, and read back the figures and some of the canvas's pixels.

The sound switch is tested, but nobody has listened to the sounds.

## The code

- site/src/rules has the game, the solver, the chef and the menu, with no vars or views.
- site/src/picture paints a scene on the canvas, and has no vars either.
- The rest of site/src has the page's state (game, aim, hint and sound) and its views.

It uses Stet's look, icons, dialog, shortcuts and undo. It leaves out widgets/menus, since the menu here is a gallery of pictures and not a dropdown, and extra/data_table, since the noodles' lengths are a small bar chart with nothing to sort or select. It leaves out toasts and tooltips too, since a message has to stay for as long as it's true, and every button has a label.
