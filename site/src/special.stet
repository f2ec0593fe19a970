// The chef's special, which is a new puzzle every time.
import icons { Icon }
import random
import ./catalog
import ./rules/chef { invent, special_order }
import ./rules/dish { Dish }

fn cook_special() -> Dish {
  var rng = random.new(Random.below(1_000_000_000))
  loop {
    await sleep(10ms)
    puzzle = invent(edit rng, special_order) else continue
    return Dish.special(puzzle)
  }
}

// The cooking stops if this button goes, so a special never lands on top of another dish.
pub view SpecialButton(on.ready: Dish, ...button) {
  var is_cooking = false

  task cook {
    run while @is_cooking

    dish = await cook_special()
    catalog.keep_special(dish)
    await on.ready(dish)
    @is_cooking = false
  }

  <button class="primary" aria-busy={@is_cooking} on.click={@is_cooking = true} ...>
    <Icon name={icons.chef_hat}/>
    "Cook a special"
  </button>
}
