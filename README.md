# One Twirl of Spaghetti

A puzzle on a plate. Plant a fork in a square and twirl it. Every noodle there is reeled in from both ends, and whatever rides on it comes along. Gather all the meatballs into one square, with no olive, in as few twirls as you can. There are sixteen dishes on the menu, the chef will invent more, and you can lay your own in the kitchen and send them to a friend.

    stet run --watch    # serves it at http://127.0.0.1:8080
    stet test           # needs Node 22.15 or later, and Chromium
    stet prove
    stet release        # writes the site to site/dist

Point at a square to see what a twirl would do, and click to make it. With a finger, slide to aim and lift to twirl. With keys, aim with the arrows and press Enter. Z undoes, R starts over, H asks for a hint and M opens the menu.

The page is written in Stet, whose pages are experimental. It has only been tried in Chromium.

## How the brief was read

[SPEC.md](SPEC.md) leaves these open.

- **A mouthful is one square** that has every meatball and no olive when a twirl ends. Toppings that reach the fork stay on the plate until then. An olive that shares a square with a meatball stops play until it's undone.
- **A twirl is three pulls.** In each, both ends come one square nearer, until they reach the fork. The piece under the fork goes last, and what's left of a noodle stays in one piece.
- **A rider drops off** where its noodle dives under another, since the other is then the uppermost strand beneath it.
- **Noodles cross in pairs,** at right angles, and none crosses itself.
- **Par is the fewest twirls possible.** It earns three stars, one twirl more earns two, and any other finish earns one. A bare square, Undo and hints cost nothing.
- **A hint** follows the dish's known solution. Once you've left that, it looks three twirls ahead, or as far as par if that's further. So it can miss a longer finish, and then says that there may be one.
- **Only two dead ends get a warning:** an olive that has joined a meatball, and meatballs that no noodles link. Others don't, such as E6 on Two at Once.
- **A double click is one twirl.** A press does nothing while the fork winds, or with reduced motion, for half a second after a twirl. Opening a dialog cancels a press that's held.
- **A double click on a button never acts on the plate that it uncovers,** in play or in the kitchen. For half a second after a click or tap on anything but the plate, the plate ignores a press within 60 pixels of it. A press elsewhere works at once.
- **A press on a bare square** is remarked on, ahead of any hint that's showing. A warning outranks both.

## The kitchen

The menu opens it. A draft starts from an empty plate with no name, or from a copy of the dish on the table as it was served, with its name.

- **A draft has at most five noodles, six meatballs and seven olives.** Flavors go by age, so removing a noodle changes those of the newer ones.
- **A noodle** has two squares or more, each beside the last, and never meets itself. Two meet only where both pass straight through, at right angles. A new one goes on top.
- **A topping** is alone in a square with a noodle, even a crossing. Removing a noodle removes the toppings that it leaves on bare squares. At a crossing, it's the upper noodle that's removed.
- An edit that breaks these rules is refused, with its reason. Editing touches no dish or meal.
- **To lay a noodle,** press its squares in turn, and the last one again. A press further along a row or column takes in the squares between. Or drag along it and let go. Choosing another tool or Serve finishes it too, and Escape or leaving drops it. The keys 1 to 6 choose the tools.
- **A drag can cut a corner.** If it goes to a square that's diagonally next to the noodle's last, it takes in one square between. It goes first along the row or column that the noodle was running in (the row, if it has only one square), and then turns. If the rules refuse that way it takes the other, and if they refuse both it's stopped, with a reason. A square whose very corner it only grazes doesn't count, unless it's let go there.
- **One diagonal square is the limit,** and only for a drag. A press on a diagonal square is refused, and so is a longer slanting jump. A drag lays only a noodle that pressing its squares in turn would.
- **To pick a noodle up again,** press either end or drag from there, with the Noodle tool and nothing being laid. It's then the noodle being laid, up to that end, and is finished by the same rules, even on a plate of five. The picture shows only where it now runs, over the other noodles and under the toppings. A press on its middle is refused.
- **Until it's finished, the draft is as it was.** Whatever would drop a new noodle puts it back, and so does taking back all its squares. If it's finished along the same squares in the same order, that's no edit, and nothing is stored.
- **Once it's finished,** every noodle has the flavor that it had, and only the toppings on bare squares are removed. It's on top at its new crossings. One that it had before keeps its order, even if that square was taken back and laid again.
- **Undo** takes back each edit, even starting a new draft, until you leave or reload. A whole noodle is one edit, and so is a whole change to one, or a spell of typing. While a noodle is being laid, Undo takes back its last square, old or new.
- **A dish needs two meatballs, and a name of 1 to 24 characters** once trimmed. A letter with its accents counts as one, and so does an emoji. So that it fits a link, a name also has at most 840 bytes, which is 24 of the longest emoji. A name that's only white space, control characters and Unicode's default-ignorable characters is refused, as an empty one is, and a kept dish that has one counts as damaged.
- **Serve looks four twirls ahead** for the par. If there's no finish that short, it says so and serves nothing. Cancel, an edit or leaving stops the search. On a plate that's covered in noodles, it took up to 8 seconds.

## My dishes, and links

- A dish that's served joins My dishes, oldest first. It plays like any other, and isn't scored. Its note says to press a noodle to twirl it and to keep the olives out, for a friend who has never played. Dishes may share a name, but never a meal or a score.
- **If the menu already has that name with that very plate,** that dish is served with its meal, whatever its par, and nothing is added. It's the same plate whichever end a noodle was laid from, and in whatever order the toppings went on.
- **My dishes holds twelve.** A thirteenth, or one that storage has no room for, is served, and the card says that it isn't kept.
- A reload checks the par of only the dish on the table, which added under 0.2 seconds for a crowded one of par 4. The others are checked one at a time when the menu opens.
- A dish can be removed, with its meal, after confirming. If it's on the table it can still be played, unkept.
- **Copy link** works on any dish, and shows the link if the browser won't copy it. A link has at most 2,000 characters, of which 300 are left for the page's own address. It holds the name and the plate and nothing else, so the par is found again when it's opened.
- **Opening a link** serves its dish by the rules above, once, and never replaces the latest special. It leaves the kitchen, and closes any dialog.
- **A link that isn't served changes nothing.** If it's unreadable, or its dish is neither on the menu nor one that the kitchen would serve, the page says why. Then, or if its search is canceled, the kitchen stays open with its draft, tool, Undo and any noodle that's held, and so does the menu or the help. Any link does cancel a press that's still held down, and an unanswered question about removing a dish.

## What the browser keeps

- **Your best score for each dish on the menu,** and the sound switch. A reload, Start over or Undo never changes a score. Specials and your own dishes aren't scored.
- **The unfinished meal of each dish on the menu, including My dishes and the latest special.** Coming back to one by any way restores its plate and count, and Undo goes back through its twirls. A spoiled meal is unfinished. A dish whose meal was finished is served fresh.
- **The latest special,** which the menu offers until another is cooked.
- **My dishes,** including all that were added in other tabs.
- **The draft,** through leaving, serving and reloads. With two tabs in the kitchen, the latest edit is the one kept, and neither tab's draft changes under its cook.
- **The dish that was last on the table,** which a reload serves. If its meal was finished, a reload serves the first dish that has no stars, or else One Twirl.
- Undo takes back Start over, until the next twirl, dish or reload. Start over on a fresh plate does nothing. Play again is the same as Start over.
- With two tabs open, the latest change to a dish's meal is the one kept. Neither tab's plate changes under its player. A tab reloads the dish that was last chosen or played in it, or if there's none, in any tab. Choosing the dish that's showing counts, and leaves its unfinished meal alone.
- A special that another tab has replaced can still be played, but is no longer kept. The card says so at once, and also when the browser's storage is full.
- A kept meal that's damaged or impossible is dropped, and so is a damaged special, dish or draft. Everything else is untouched.

## What the picture shows

- **Toppings on a crossing** have a hoop round them, made by the strand that they ride on, which is the uppermost beneath them.
- **The preview** turns the toppings that would leave into pale outlines. It marks a square as a clash, with a red ring and a cross, exactly when the twirl would end with an olive and a meatball there.
- **The rows' and columns' labels** are dark, and in type of at least 11 pixels in a window 390 wide.

## Limits

- A screen reader is told that a held noodle's squares are bare.
- A held noodle is drawn on top, even where it will go back under.
- An edit in a tab with an old draft overwrites a newer draft.
- Cook a special replaces an unfinished special without asking.
- Holding Z runs on from a held noodle into earlier edits.
- A thirteenth dish from a link doesn't survive a reload.
- If another tab removes a dish and adds it again, this tab's warning goes while its meal is still unkept.
- A drag whose first move leaves the plate starts where it comes back on.

## What's proved

The proofs hold for every plate and every square. They're about the game's rules, and not the page around them. So it's only tested that a press reaches the right rule, that the right text is stored and fetched, and that the answer is worded and drawn correctly. Unless it's said below, it isn't proved that an answer comes at all.

The claims are in [site/src/rules](site/src/rules), apart from those in [words.stet](site/src/words.stet) and [app.stet](site/src/app.stet).

The brief's rules:

- **Each noodle's length on the plate plus its length on the fork never changes,** in a pull or a whole twirl.
- **A topping moves only with the uppermost strand beneath it.** If the fork has caught that strand, each pull takes the topping one square along it, as far as the fork. Otherwise it stays put.
- **Strands keep their over-and-under order at every crossing that remains,** in a pull or a whole twirl.

Play:

- No noodle jumps a square, crosses itself or leaves the plate, and no two are level in a square. So wherever there's a noodle, just one is uppermost.
- Working out a twirl always ends, and can't crash unless the stack runs out.
- A twirl is three pulls and nothing else. It takes three squares from each end of the noodles under the fork, or as far as the fork, and leaves the other noodles alone.
- A twirl never loses or adds a topping, changes its kind, or parts two that share a square. A pull never takes the last noodle from under a topping, except at the fork.
- A plate counts as a mouthful exactly when one square has every meatball and no olive.
- A meal starts at no twirls. One is counted exactly when the meal isn't over and the square has a noodle. Otherwise nothing changes.
- Recording a score keeps the better of the old and the new for that dish, and changes no other dish's. Only a twirl records one. That a reload, Start over and Undo leave your scores alone is only tested.

What's kept:

- Every meal, restored or not, is exactly what its twirls make of the plate that it was served, and its count is the number of those twirls.
- An unfinished meal, even a spoiled one, comes back as it was kept. One that can't be read, or couldn't have been played, gives the fresh plate.
- A finished meal never comes back finished. That it starts again from the fresh plate is only tested.
- If a special comes back, it has the noodles, toppings and solution that were kept, and its par is still the fewest twirls possible.
- It's only tested that an undamaged special always comes back, and that each of My dishes comes back with its name and plate.

The kitchen:

- **Only Swap changes the order at a crossing that remains,** and only at the one that's pressed. It puts the other strand on top there, and moves nothing.
- A new noodle is on top all along its path. Removing a noodle takes just the toppings that it leaves bare.
- Either end of a noodle picks up the whole of it, to be led on from that end.
- **Each step of a drag gives just what one press would, or two in turn.** It's never stopped where a press would get through, or while either way round a diagonal corner is open. Which way it tries first is only tested.
- A press never adds squares on a slant from the noodle's last.
- **Changing a noodle leaves every other noodle as it was.** None changes its place in the order of age, which gives the flavors.
- A changed noodle runs along the squares that it was given, is on top at its new crossings, and keeps its order at the old ones. If it runs just where it did before, it's accepted and the draft is the same.
- **Changing a noodle loses no topping whose square still has a noodle,** and removes the rest.
- Every draft obeys the kitchen's rules on noodles and toppings. A plate is accepted as a draft exactly when it obeys them.
- The rest of editing is only tested: which squares a press adds, which ones a pointer is taken to have dragged over, that the noodle you picked up is the one that's changed, and that one you don't finish leaves the draft as it was. It's also only tested that a fair edit is never refused, and that any other gets the right reason.

Links and homemade dishes:

- **A link reads back with the name, noodles, flavors, crossings' order and toppings that were sent,** for any plate that obeys the kitchen's rules. That the sixteen and the specials obey them, and that the same par is found again, are only tested.
- If a link or a draft matches a dish that's already on the menu, that dish is served in its place. The matching is only tested, so it isn't proved that you're served the plate that was sent or laid.
- No homemade dish has a name that's all invisible characters, whatever a link or storage says. Which characters those are, and that other names are accepted, are only tested.
- **A homemade dish can be finished in its par and no fewer,** whatever a link or storage says. That par is at most four, and the search gives up only if there's no finish within four.

What the player is told:

- Once the fork has stopped, there's a warning exactly when an olive has joined a meatball, or no chain of noodles links the meatballs. No twirls can then finish that plate. When an olive is the cause, the square that's named has both an olive and a meatball.
- A hint or a press on a bare square never raises a warning or hides one. When there's no warning, neither hides the other.
- A square is picked for a hoop exactly when it has a topping on a crossing, and the hoop is the uppermost strand's.
- A square is picked as a clash exactly when the twirl would end with an olive and a meatball there. So there's a clash exactly when the twirl would spoil the meal.
- A hint looks at least as far ahead as par. One that's taken from a dish's solution leads to the plate that the solution ends on.
- When the search for a hint or a par gives a finish, it's a shortest one. When it gives none, there's none within its limit. It works in steps that each end, but that it comes to an answer, and how soon, is only tested.
- A finish earns three stars at par, two for one twirl more, and one after that.
- No special can be finished under its par. The sixteen's pars are only tested.

## What's checked as it runs

- Each noodle and plate is checked when it's made, and refused if it has a jump, level strands or anything else that's ruled out above. It's proved that only those are refused, and that play can't lead to one.
- The chef plays each special's solution through, and starts again if that doesn't end in a mouthful. A kept special is played through and solved again when it's read, and so is each of My dishes.
- The kitchen's rules are checked on the whole plate at every edit.

## What's only tested

- **The menu's pars.** Each dish's solution is played, and the proved solver finds none shorter. A second model of the game, which shares no code with the rules, gets the same par for all sixteen by trying every twirl.
- That the chef comes up with a special, and that it has what the page orders, on twelve seeds.
- Which squares make up the plate, and that the menu's and the chef's noodles cross in pairs and at right angles.
- **The order of strands in the picture.** Page tests read the pixel at each crossing that no topping hides, on every dish before each twirl of its solution. They also read one dish's crossings while the fork winds, and follow one strand's tip across another. At the crossings that toppings do hide along those solutions, they read the hoop, in windows 1280 and 390 wide.
- **The preview.** Its routes are compared with the twirl for every square of every dish: as served, along its solution, and while it's eaten at random. Its pixels are read on one dish for the routes, one for the toppings that would leave, and two for the clashes.
- **What the browser keeps.** Page tests try reloads, new tabs, damage and full storage. Two tabs also choose, play, undo, start over, reload and are replaced at random, and are compared with a plain model, scores and all. The warning that a dish isn't kept is compared with what a reload does, after another tab has cooked, chosen, removed or damaged one.
- **The kitchen.** Edits at random are compared with a plain model that has no heights. Page tests lay and serve a dish by mouse, by finger and by keys, and try Undo, the refusals and stopping a search. They also pick a noodle up in those three ways, read the picture while it's held, and put it back by Drop noodle, Escape, Undo, another tool, a new draft, leaving and a reload.
- **Drags that cut corners,** by mouse and by finger. Every noodle on the menu is traced with its bends cut, and drags at random are compared with pressing each square in turn.
- **Double clicks.** Each button of the menu, the verdict, the help and the kitchen is double-clicked in a window 1280 wide, and double-tapped in one 390 wide.
- **That a link which isn't served changes nothing.** What the page says and keeps is compared before and after, at the table, in the kitchen and under a dialog.
- **My dishes and links:** the rules for names, which plates count as the same, that dishes share no meal or score, the limit of twelve, removal, two tabs, a link's length, and links that are cut off or altered. The times above were measured by hand.
- The page around the rules: that it passes them the right plate and shows their answers, the wording of its sentences, Undo, the controls, the layout, the labels, and the rest of the picture. Page tests play every dish, and read back the figures and some of the canvas's pixels.

The sound switch is tested, but nobody has listened to the sounds.

## The code

- site/src/rules has the game, the solver, the chef, the menu, the kitchen's draft, and the kept forms of a meal (leftovers), a special (chalkboard), a draft or a link (postcard) and one of My dishes (homemade), with no vars or views. The longer lemmas are in its proofs folder.
- site/src/picture paints a scene on the canvas, and has no vars either.
- The rest of site/src has the page's state (game, pantry, kitchen, shelf, sharing, overlay, aim, hint and sound) and its views.

It uses Stet's look, icons, dialog, shortcuts, toasts and undo. It leaves out widgets/menus, since the menu here is a gallery of pictures and not a dropdown, and extra/data_table, since the noodles' lengths are a small bar chart with nothing to sort or select. It leaves out tooltips too, since every button has a label. Only a copied link gets a toast, since the other messages have to stay for as long as they're true.
