// The fewest twirls in which the player has finished each dish.
import json { Json }
import ./dish { Dish }

pub data Scores { best: Map<Text, Int> = Map() }
pub Scores is Json

pub fn Scores.record(edit self, dish: Str, twirls: Int) {
  claim @best.get(dish) == min(twirls, (old @best).get(dish) else twirls)

  // Playing again never loses a score, or makes one worse.
  claim every name, earlier in old @best { @best.get(name) is some(now) and now <= earlier }

  // No other dish gains a score, or has its score changed.
  claim every other: Text { other == dish or @best.get(other) == (old @best).get(other) }

  @best[dish] = min(twirls, @best.get(dish) else twirls)
}

pub fn Scores.stars(self, dish: Dish) -> Int { dish.stars(@best.get(dish.name) else return 0) }
