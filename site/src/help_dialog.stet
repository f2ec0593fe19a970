import widgets/dialog { Dialog }
import widgets/shortcuts
import ./commands { commands, kitchen_commands }
import ./rules/homemade { highest_par }

pub view HelpDialog(on.close) {
  <Dialog class="help" aria-label="The rules" on.close={on.close()}>
    <header>
      <h2>"How to play"</h2>
      <button on.click={on.close()}>"Close"</button>
    </header>
    <p>
      <strong>
        "Gather every meatball into one square, with no olive, in as few twirls as you can."
      </strong>
    </p>
    <ul>
      <li>
        "A twirl catches every noodle in the fork's square, and reels in up to three squares from each end."
      </li>
      <li>
        "Toppings ride toward the fork on the uppermost strand beneath them. Where that dives under another noodle, they drop onto the other one."
      </li>
      <li>"At a crossing, the strand that toppings ride on makes a hoop round them."</li>
      <li>"Toppings that share a square never part, so keep the olives away."</li>
    </ul>
    <p>
      "Point at a square to see what a twirl would do, and click to make it. With a finger, slide to aim and lift to twirl. With keys, aim with the arrows and twirl with Enter or Space."
    </p>
    <p>
      "While you aim, toppings that would leave turn pale, and a dot shows where each would stop. A red ring with a cross marks where an olive would join a meatball."
    </p>
    <p>
      "Copy link gives you a link to the dish on the table, with none of your twirls or scores."
    </p>
    <shortcuts.Sheet commands={commands}/>
    <h3>"The kitchen"</h3>
    <p>
      "Open the kitchen from the menu, and start from an empty plate or a copy of the dish on the table. Choose a tool, and press a square as you would to twirl."
    </p>
    <ul>
      <li>
        "To lay a noodle, drag along it. Or press its squares in turn, or just its ends and corners, and then the last one again."
      </li>
      <li>
        "A noodle never meets itself, and two meet only where both pass straight through. A new one goes on top, and Swap changes that."
      </li>
      <li>
        "To pick a noodle up again, press either end or drag from there. Add squares, or take them back with Undo, and finish it as usual. Its old crossings keep their order, and toppings that it leaves bare are removed. Drop noodle puts it back as it was."
      </li>
      <li>"Each topping needs a square to itself, with a noodle in it."</li>
      <li>
        "Serve needs a name, two meatballs, and a finish within {highest_par} twirls. The dish then joins My dishes on the menu."
      </li>
    </ul>
    <shortcuts.Sheet commands={kitchen_commands}/>
  </Dialog>
}
