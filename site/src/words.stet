// Sentences about a plate.
import ./hint { Advice }
import ./picture/flavor { flavor_of }
import ./rules/homemade { Flaw, highest_par, longest_name }
import ./rules/joins { are_joined, is_split }
import ./rules/kitchen_rules { Refusal, most_noodles, most_of }
import ./rules/meal { Meal, is_hopeless }
import ./rules/plate { Kind, Plate }
import ./rules/square { Square }

pub fn toppings(plate: Plate) -> Text {
  "Meatballs: {listed(plate, :meatball)}. Olives: {listed(plate, :olive)}."
}

fn listed(plate: Plate, kind: Kind) -> Text {
  names = squares_of(plate, kind)
  if names.is_empty() { "none" } else { names.join(", ") }
}

fn squares_of(plate: Plate, kind: Kind) -> List<Text> {
  plate.toppings.filter(topping => topping.kind == kind).map(topping => topping.square.name())
}

// What's in a square, from the top down.
pub fn contents(plate: Plate, square: Square) -> Text {
  var strands = List<(Int, Text)>()
  for index, noodle in plate.noodles {
    if noodle.height_at(square) is some(height) {
      strands.push((-height, "{flavor_of(index).label} noodle"))
    }
  }

  riders = plate.toppings.filter(it => it.square == square).map(it => "{it.kind.name}")
  layers = riders + strands.sorted().map(((_, name)) => name)
  "{square.name()}: {if layers.is_empty() { "bare plate" } else { layers.join(" over ") }}"
}

// Other files can only get one from `most_pressing`, so its claims cover all that the card says.
pub type Remark { pub readonly text: Text, pub readonly is_trouble: Bool = false }

pub fn most_pressing(meal: Meal, is_winding: Bool, hinted: Advice?, missed: Square?) -> Remark {
  claim result.is_trouble
    == (not is_winding and (meal.outcome() is :spoiled(_) or is_split(meal.plate)))

  // The player is never told to go back from a plate that could still be finished.
  claim if result.is_trouble { is_hopeless(meal.plate) }

  // Only a warning or a winding fork keeps a bare square or a hint from being answered.
  claim if not is_winding and not result.is_trouble {
    (if missed is some(square) { result.text.starts_with(miss(square).text) })
      and (if hinted is some(given) { result.text.ends_with(advice(given).text) })
  }

  if is_winding { return Remark { text: "Twirling…" } }
  standing = progress(meal)
  if standing.is_trouble { return standing }
  match (missed, hinted) {
    (some(square), some(given)) => Remark { text: "{miss(square).text} {advice(given).text}" }
    (some(square), none) => miss(square)
    (none, some(given)) => advice(given)
    (none, none) => standing
  }
}

fn progress(meal: Meal) -> Remark {
  match meal.outcome() {
    :mouthful(_) => Remark { text: "One mouthful, and not an olive in it." }
    :spoiled(square) => Remark {
      text: "An olive has joined a meatball at {square.name()}. Undo that twirl.",
      is_trouble: true,
    }
    :scattered if not are_joined(meal.plate) => Remark {
      text: "The noodles no longer link the meatballs. Undo, or start over.",
      is_trouble: true,
    }
    :scattered => Remark {
      text: "The meatballs are in {Set.of(squares_of(meal.plate, :meatball)).size} squares. Gather them into one.",
    }
  }
}

fn miss(square: Square) -> Remark {
  Remark { text: "There's no noodle at {square.name()}, so that didn't count." }
}

fn advice(given: Advice) -> Remark {
  match given {
    :thinking => Remark { text: "The waiter is thinking…" }
    :twirl(fork, left) => Remark {
      text: "Try {fork.name()}. You can finish in {left.with_noun("more twirl", "more twirls")}.",
    }
    :none_within(twirls) => Remark {
      text: "There's no finish within {twirls} more twirls. There may be a longer one.",
    }
  }
}

pub fn why_refused(refusal: Refusal) -> Text {
  match refusal {
    :too_many_noodles => "A plate has at most {most_noodles} noodles."
    :too_short => "A noodle needs two squares or more."
    :jumps => "Each square of a noodle has to be beside the last."
    :meets_itself => "A noodle can't meet itself."
    :bad_meeting(square) =>
      "Noodles can only meet at {square.name()} if both pass straight through, at right angles."
    :too_many(kind) => "A plate has at most {most_of(kind)} {kind.name}s."
    :no_noodle(square) => "There's no noodle at {square.name()}."
    :taken(square) => "There's already a topping at {square.name()}."
    :no_crossing(square) => "There's no crossing at {square.name()}."
    :no_topping(square) => "There's no topping at {square.name()}."
  }
}

pub fn why_unserved(flaw: Flaw) -> Text {
  match flaw {
    :too_few_meatballs => "A dish needs two meatballs or more."
    :bad_name => "A dish needs a name of 1 to {longest_name} characters."
    :no_finish => "There's no finish within {highest_par} twirls."
  }
}
