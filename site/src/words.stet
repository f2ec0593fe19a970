// Sentences about a plate.
import ./rules/meal { Meal }
import ./rules/plate { Kind, Plate }
import ./rules/solver { are_linked }

pub fn toppings(plate: Plate) -> Text {
  "Meatballs: {squares_of(plate, :meatball).join(", ")}. Olives: {squares_of(plate, :olive).join(", ")}."
}

fn squares_of(plate: Plate, kind: Kind) -> List<Text> {
  plate.toppings.filter(topping => topping.kind == kind).map(topping => topping.square.name())
}

pub data Remark { text: Text, is_trouble: Bool = false }

pub fn progress(meal: Meal) -> Remark {
  match meal.outcome() {
    :mouthful(_) => Remark { text: "One mouthful, and not an olive in it." }
    :spoiled(square) => Remark {
      text: "An olive has joined a meatball at {square.name()}. Undo that twirl.",
      is_trouble: true,
    }
    :scattered if not are_linked(meal.plate) => Remark {
      text: "The noodles no longer link the meatballs. Undo, or start over.",
      is_trouble: true,
    }
    :scattered => Remark {
      text: "The meatballs are in {Set.of(squares_of(meal.plate, :meatball)).size} squares. Gather them into one.",
    }
  }
}
