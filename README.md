# One Twirl of Spaghetti

This is a puzzle game that you play in a web browser. Noodles wind over and under each other on a plate, with meatballs and olives riding on top. You plant a fork in a square and twirl it, which reels in every noodle there, along with whatever it carries. Your goal is to gather all the meatballs into one square, with no olive, in as few twirls as you can.

There are sixteen dishes on the menu, and the chef will invent more. You can also lay your own in the kitchen, and send them to a friend.

## Run it

You need Stet, and Node 22.15 or later. Run this in the project's folder, and then open http://127.0.0.1:8080.

    stet run --watch

Stet's pages are experimental, and this one has only been tried in Chromium.

## Finish your first dish

1. The first time that you open the page, it serves a dish called One Twirl. Letters name the columns and numbers name the rows, so its meatballs are at C4, G4 and F5.
2. Point at E5, the square in the middle of the plate. The picture shows where a twirl would take each topping, and all three meatballs would end at your fork.
3. Click there. The fork winds, and the page gives you three stars and says "Perfetto! You took 1 twirl. It can't be done in fewer."
4. Click Next dish to go on.

With a finger, slide to aim and lift to twirl. With keys, aim with the arrows and press Enter. Z undoes a twirl, R starts over, H asks for a hint and M opens the menu.

## How sure you can be

The three rules in [the brief](SPEC.md) are proved for every plate. A noodle's length on the plate plus its length on the fork never changes, a topping moves only with the uppermost strand beneath it, and strands keep their order at a crossing. It's also proved that the par of a special or a homemade dish is the fewest twirls possible, that a draft obeys the kitchen's rules, and that a link's code reads back as the plate that was sent.

The pars of the sixteen dishes are only tested. So is the page around the rules, which means its controls, its picture, its wording and its use of the browser's storage. [What's proved](#whats-proved) and [What's only tested](#whats-only-tested) have the detail.

## Limits

- A screen reader is told that a held noodle's squares are bare.
- A held noodle is drawn on top, even where it will go back under.
- An edit in a tab with an old draft overwrites a newer draft.
- Cook a special replaces an unfinished special without asking.
- Holding Z runs on from a held noodle into earlier edits.
- A thirteenth dish from a link doesn't survive a reload.
- If another tab removes a dish and adds it again, this tab's warning goes while its meal is still unkept.
- A drag whose first move leaves the plate starts where it comes back on.

## The rules

These settle what the brief leaves open. A *topping* is a meatball or an olive, and a *meal* is one attempt at a dish. A *special* is a dish that the chef invents. The *card* is the panel beside the plate.

### Playing

- **A mouthful is one square** that has every meatball and no olive when a twirl ends. Toppings that reach the fork stay on the plate until then.
- **A twirl is three pulls.** In each, both ends come one square nearer, until they reach the fork. The piece under the fork goes last, and what's left of a noodle stays in one piece.
- **A noodle** is laid on two squares or more, each beside the last, and never meets itself. Noodles meet only in pairs, where both pass straight through at right angles.
- **A topping drops off** where its noodle dives under another, since the other is then the uppermost strand beneath it.
- **Par is the fewest twirls possible.** It earns three stars, one twirl more earns two, and any other finish earns one. A bare square, Undo and hints cost nothing.
- **Undo takes back Start over,** until the next twirl, dish or reload. Start over does nothing on a fresh plate, and Play again is the same as Start over.
- **A hint** follows the dish's known solution. Once you've left that, it looks three twirls ahead, or as far as par if that's further. So it can miss a longer finish, and then says that there may be one.
- **Only two dead ends get a warning.** One is an olive that has joined a meatball, which stops play until it's undone. The other is meatballs that no noodles join. The rest get none, such as E6 on Two at Once.
- **A press on a bare square** is remarked on, ahead of any hint that's showing. A warning outranks both.
- **A double click is one twirl.** A press does nothing while the fork winds, or with reduced motion, for half a second after a twirl.
- **A double click on a button never acts on the plate,** in play or in the kitchen. For half a second after a click or tap on anything else, the plate ignores a press within 60 pixels of it.
- **A press that's held down is canceled** by opening a dialog or any link.

### The picture

- **Toppings on a crossing** have a hoop round them, made by the strand that they ride on.
- **The preview** turns the toppings that would leave into pale outlines. It marks a square as a clash, with a red ring and a cross, exactly when the twirl would end with an olive and a meatball there.
- **The labels of the rows and columns** are dark, and in type of at least 11 pixels in a window 390 wide.

### The kitchen

The menu opens the kitchen, where you edit a *draft*. That starts from an empty plate with no name, or from a copy of the dish on the table as it was served, with its name. Editing it touches no dish or meal. The keys 1 to 6 choose the tools. An edit that breaks a rule is refused, with its reason.

- **A draft has at most five noodles, six meatballs and seven olives.** Flavors go by age, so removing a noodle changes those of the newer ones. At a crossing, it's the upper noodle that's removed.
- **A topping** is alone in a square with a noodle, even a crossing. Removing or changing a noodle removes just the toppings that it leaves on bare squares.
- **To lay a noodle,** press its squares in turn, and the last one again to finish it. A press further along a row or column takes in the squares between, and one on a slant is refused. Or drag along it and let go. Choosing another tool or Serve finishes it too, and Escape or leaving drops it.
- **A drag lays only what pressing its squares in turn would, but it can cut a corner.** If it goes to a square that's diagonally next to the noodle's last, it takes in one square between. It first goes along the row or column that the noodle was running in (the row, if it has only one square). If the rules refuse that way it takes the other, and if they refuse both it's stopped, with a reason. A longer slanting jump is refused. A square whose very corner it only grazes doesn't count, unless it's let go there.
- **To pick a noodle up again,** press either end or drag from there, with the Noodle tool and nothing being laid. A press on its middle is refused. It's then *held*, and is laid on from that end by the same rules, even on a plate of five. The picture shows only where it now runs, over the other noodles and under the toppings.
- **A held noodle changes the draft only when it's finished.** Dropping it puts it back, and so does taking back all its squares. Finishing it along the same squares in the same order is no edit, and stores nothing.
- **A finished noodle is on top at each new crossing.** One that was held keeps its flavor, and its order at each crossing that it had before, even if that square was taken back and laid again.
- **Undo** takes back each edit, even starting a new draft, until you leave or reload. A whole noodle is one edit, and so is a whole change to one, or a spell of typing. While a noodle is being laid, Undo takes back its last square, old or new.
- **A dish needs two meatballs, and a name of 1 to 24 characters** once trimmed. A letter with its accents counts as one, and so does an emoji. So that it fits a link, a name also has at most 840 bytes, which is 24 of the longest emoji. A name that's only white space, control characters and Unicode's default-ignorable characters is refused, and a kept dish that has one counts as damaged.
- **Serve looks four twirls ahead** for the par. If there's no finish that short, it says so and serves nothing. Cancel, an edit or leaving stops the search, which took up to 8 seconds on a plate covered in noodles.

### My dishes, and links

- **A draft that's served joins My dishes,** which holds twelve, oldest first. Its note tells a friend who has never played to press a noodle to twirl it, and to keep the olives out. Dishes may share a name, but never a meal or a score.
- **If the menu already has that name with that very plate,** that dish is served with its meal, whatever its par, and nothing is added. It's the same plate whichever end a noodle was laid from, and in whatever order the toppings went on.
- **You can remove one of My dishes,** with its meal, after confirming. Opening any link declines that question.
- **Copy link** works on any dish, and shows the link if the browser won't copy it. A link has at most 2,000 characters, of which 300 are left for the page's own address. It holds only the name and the plate, so the par is found again when it's opened.
- **Opening a link** serves its dish as the kitchen would, once, and never replaces the latest special. It then leaves the kitchen, and closes any dialog.
- **A link isn't served** if its search is canceled, if it's unreadable, or if its dish is neither on the menu nor one that the kitchen would serve. In the last two cases the page says why. Such a link changes nothing, even in the kitchen or under the menu or the help.

### What the browser keeps

- **It keeps your best score for each of the sixteen,** which only a twirl can change. Specials and your own dishes aren't scored.
- **It keeps the latest special** until another is cooked, and the menu offers that. It also keeps the sound switch, and My dishes from every tab.
- **It keeps the unfinished meal of each of those dishes,** even a spoiled one. Coming back to one by any way restores its plate and count, and Undo goes back through its twirls. A dish whose meal was finished is served fresh.
- **It keeps the draft** through leaving, serving and reloads.
- **A reload serves the dish that was last chosen or played** in that tab, or if there's none, in any tab. Choosing the dish that's showing counts, and doesn't restart its unfinished meal. If that dish's meal was finished, a reload serves the first dish that has no stars, or else One Twirl.
- **With two tabs open,** the latest change to a meal or to the draft is the one kept. Neither tab's plate or draft changes under its player.
- **A dish that isn't kept can still be played,** and the card says at once that it isn't kept. That goes for a special that another tab has replaced, and for a homemade dish that's a thirteenth, has no room in storage or was removed. The card also says when storage is too full to keep a meal or the draft.
- **A damaged meal, special, dish or draft is dropped alone,** and so is a meal that couldn't have been played.
- **A reload checks the par of only the dish on the table,** which added under 0.2 seconds for a crowded one of par 4. The rest of My dishes are checked one at a time when the menu opens.

## What's proved

The claims are in [site/src/rules](site/src/rules), apart from those in [words.stet](site/src/words.stet) and [app.stet](site/src/app.stet). They hold for every plate and every square. Unless it's said below, it isn't proved that an answer comes at all.

### The brief's rules

- **Each noodle's length on the plate plus its length on the fork never changes,** in a pull or a whole twirl.
- **A topping moves only with the uppermost strand beneath it.** If the fork has caught that strand, each pull takes the topping one square along it, as far as the fork. Otherwise it stays put.
- **Strands keep their over-and-under order at every crossing that remains,** in a pull or a whole twirl.

### Play

- No noodle jumps a square, crosses itself or leaves the plate, and no two are level in a square. Each noodle and plate is checked when it's made, and is refused only for one of those faults or a topping off the plate.
- A twirl is three pulls and nothing else. It takes three squares from each end of the noodles under the fork, or as far as the fork, and leaves the other noodles alone. Working it out always ends, and can't crash unless the stack runs out.
- A twirl never loses or adds a topping, changes its kind, or parts two that share a square. A pull never takes the last noodle from under a topping, except at the fork.
- A plate counts as a mouthful exactly when one square has every meatball and no olive.
- Every meal, restored or not, is exactly what its twirls make of the plate that it was served, and its count is the number of those twirls. A twirl is counted exactly when the meal isn't over and the square has a noodle. Otherwise the meal doesn't change.
- A finish earns three stars at par, two for one twirl more, and one after that.
- Recording a score keeps the better of the old and the new for that dish, and changes no other dish's. Only a twirl records one.

### Pars, hints and warnings

- **A special or a homemade dish can be finished in its par and no fewer,** whatever a link or storage says. The chef's solution is played through every time, and so is one that's read from storage. A homemade dish's par is at most four, and its search gives up only if there's no finish within four.
- When the search gives a finish for an unfinished plate, it's a shortest one. When it gives none, there's none within its limit. It works in steps that each end.
- A hint looks at least as far ahead as par. One that's taken from a dish's solution leads to the plate that the solution ends on.
- Once the fork has stopped, there's a warning exactly when an olive has joined a meatball, or no chain of noodles joins the meatballs. No twirls can then finish that plate. When an olive is the cause, the square that's picked to be named has both an olive and a meatball.
- A hint or a press on a bare square never raises a warning or hides one. When the fork has stopped and there's no warning, neither hides the other.
- A square is picked for a hoop exactly when it has a topping on a crossing, and the hoop is the uppermost strand's.
- A square is picked as a clash exactly when the twirl would end with an olive and a meatball there. So there's a clash exactly when the twirl would spoil the meal.

### Editing a draft

- Every draft obeys the kitchen's rules on noodles and toppings. The whole plate is checked at every edit, and is accepted exactly when it obeys them.
- **Only Swap changes the order at a crossing that remains,** and only at the one that's pressed. It puts the other strand on top there, and moves nothing.
- A new noodle is on top all along its path. Removing or changing a noodle takes just the toppings that it leaves bare.
- **Changing a noodle leaves every other noodle as it was,** and in its place in the order of age. The changed one runs along the squares that it was given, and is on top at its new crossings. If it runs just where it did before, it's accepted and the draft is the same.
- Either end of a noodle picks up the whole of it, to be led on from that end. A press on a slant from the noodle's last square is never accepted.
- **Each step of a drag gives just what one press would, or two in turn.** It's never stopped where a press would get through, or while either way round a diagonal corner is open.
- A dish that's newly made from a draft or a link has a visible name.

### Reading back what was kept or sent

- An unfinished meal, even a spoiled one, reads back as it was kept. One that can't be read, or couldn't have been played, gives the fresh plate. A meal never comes back with twirls that finish it.
- If a special reads back, it has the noodles, toppings and solution that were kept.
- **A link's code reads back with the name, noodles, crossings' order and toppings that were sent,** for any plate that obeys the kitchen's rules. The noodles keep their order of age, which gives the flavors.

## What's only tested

- **The pars of the sixteen.** Each dish's solution is played, and the proved solver finds none shorter. A second model of the game, which shares no code with the rules, gets the same pars by trying every twirl.
- **The plate and the chef.** Tests check which squares make up the plate, that the sixteen and the specials obey the kitchen's rules, and that the chef cooks what's ordered.
- **That a search comes to an answer,** and how soon.
- **The picture.** Tests read the pixels of the crossings and hoops all through every dish's solution, and of the preview on a few dishes.
- **What the browser keeps,** through reloads, damage and full storage. That includes that undamaged dishes come back whole, that a finished meal starts afresh, and that a reload, Start over and Undo leave the scores alone. Two tabs that play at random are compared with a plain model.
- **The rest of editing,** such as which squares a press or a drag adds, which noodle is changed or put back, and that a fair edit is never refused. Edits at random are compared with a plain model.
- **Names.** It's only tested which characters are invisible, that other names are accepted, and that a dish from storage has a visible name.
- **My dishes and links.** Matching a link or a draft with a dish on the menu is only tested, so it isn't proved that you're served the plate that was sent or laid. A link's length, its refusal and the limit of twelve are only tested too.
- **The rest of the page,** which is its controls, Undo, its wording and its layout. Tests play and cook by mouse, by finger and by keys.

The times above were measured by hand. The sound switch is tested, but nobody has listened to the sounds.

## Working on the code

    stet test       # runs the tests, which need Chromium
    stet prove      # proves the claims
    stet release    # writes the site to site/dist

The program is in site/src.

- **rules/** has no vars or views. It has the game (noodle, plate, meal), the solver, the chef and the menu. For the kitchen, it has the plates that are allowed (kitchen_rules), the finished edits (draft) and the noodle that's being laid (laying). It also has the kept forms of a meal (leftovers), a special (chalkboard), a draft or a link (postcard) and one of My dishes (homemade). The longer lemmas are in its proofs folder.
- **picture/** paints a scene on the canvas, and has no vars either.
- **The rest** is the page's state and its views, starting from app.stet. Presses go through aim to game or kitchen. The catalog says which dishes the browser has, the shelf keeps My dishes, and the pantry keeps the meals.
- **The tests** are beside what they test. Their shared helpers are in diner.tests for the table, cook.tests for the kitchen, and rules/helpers.tests for plates and dishes. Keep the spec functions and the tests' slow models apart from the code that they check.

The page uses Stet's look, icons, dialog, shortcuts, toasts and undo. It leaves out widgets/menus, since the menu here is a gallery of pictures and not a dropdown, and extra/data_table, since the noodles' lengths are a small bar chart with nothing to sort or select. It leaves out tooltips too, since every button has a label. Only a copied link gets a toast, since the other messages have to stay for as long as they're true.
