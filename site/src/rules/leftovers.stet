// A meal as the browser keeps it. Only its twirls are kept, and they're played again to restore it.
import json { Json }
import ./meal { Meal, can_be_played }
import ./plate { Plate }
import ./square { Square }

data Leftovers { forks: List<Square> }
Leftovers is Json { is_saved = true }

pub fn pack(meal: Meal) -> Text { json.encode(Leftovers { forks: meal.forks }) }

// Returns none if the text is damaged, or its twirls couldn't have been played on this plate.
pub fn unpack(served: Plate, text: Str) -> Meal? {
  claim (result is not none)
    == (json.try_decode<Leftovers>(text) is some(kept) and can_be_played(served, kept.forks))
  claim if result is some(meal) { meal.served == served }

  Meal.replay(served, (try json.try_decode<Leftovers>(text)).forks)
}

// The meal that the player comes back to.
pub fn resume(served: Plate, kept: Str) -> Meal {
  claim result.served == served
  claim if result.outcome() is :mouthful(_) or unpack(served, kept) is none { result.twirls == 0 }

  meal = unpack(served, kept) else return Meal(served)
  if meal.outcome() is :mouthful(_) { Meal(served) } else { meal }
}

pub proof fn no_work_is_lost(meal: Meal) {
  claim if meal.outcome() is not :mouthful(_) { resume(meal.served, pack(meal)) == meal }
}
