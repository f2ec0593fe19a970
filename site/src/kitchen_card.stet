// The card beside the plate, while the kitchen is open.
import icons { Icon }
import ./game
import ./kitchen { Tool }
import ./rules/kitchen_rules { most_noodles, most_of }
import ./rules/plate { Kind }

fn stock(kind: Kind) -> Text {
  "{kitchen.draft.plate.toppings.count(it => it.kind == kind)} of {most_of(kind)} {kind.name}s"
}

pub view KitchenHeading() {
  <hgroup class="dish">
    <h2>"The kitchen"</h2>
    <p id="stock">
      "You've used {kitchen.draft.plate.noodles.size} of {most_noodles} noodles, "<br/>
      "{stock(:meatball)} and {stock(:olive)}."
    </p>
  </hgroup>
  <div class="buttons">
    <button on.click={kitchen.start_empty()}>"Empty plate"</button>
    <button on.click={kitchen.start_from(game.dish)}>"Copy table's dish"</button>
  </div>
}

pub view KitchenControls() {
  <div class="tools" role="group" aria-label="Tools">
    for tool in Tool.all {
      <button aria-pressed={tool == kitchen.tool} on.click={kitchen.choose_tool(tool)}>
        {tool.label}
      </button>
    }
  </div>
  <p id="remark" role="status" class.trouble={kitchen.refusal is not none}>
    if kitchen.refusal is some(refusal) {
      {refusal}
    } else if kitchen.serve.running {
      "Searching for the par…"
    } else if kitchen.path.last() is some(tip) {
      "Press the next square, or {tip.name()} again to finish the noodle."
    } else {
      {kitchen.tool.advice}
    }
  </p>
  <div class="buttons">
    <button disabled={not kitchen.can_undo} on.click={kitchen.take_back()}>
      <Icon name={icons.undo_2}/>"Undo"
    </button>
    <button disabled={not kitchen.is_laying} on.click={kitchen.drop_noodle()}>"Drop noodle"</button>
    <button disabled={not kitchen.is_laying} on.click={kitchen.finish_noodle()}>
      "Finish noodle"
    </button>
  </div>
  <form class="serve" on.submit={kitchen.finish_and_serve()}>
    <label>
      "Name"
      <input
        dir="auto"
        autocomplete="off"
        value={kitchen.draft.name}
        on.input={kitchen.rename(value)}
      />
    </label>
    <button class="primary" aria-busy={kitchen.serve.running}>"Serve"</button>
    <button type="button" disabled={not kitchen.serve.running} on.click={kitchen.serve.stop()}>
      "Cancel"
    </button>
  </form>
  if kitchen.has_failed {
    <p id="unkept" role="alert">"This browser couldn't keep your draft."</p>
  }
}
