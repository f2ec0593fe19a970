// The dishes, from easiest to hardest. The first four are laid by hand to teach the rules, and the
// rest are picked from the chef's inventions.
import ./dish { Dish }
import ./recipe { Recipe }

pub const dishes: List<Dish> = [
  Dish(
    "One Twirl",
    "Press on a noodle to twirl it. Whatever it carries slides three squares toward your fork.",
    Recipe {
      noodles: ["B3 RURrRDRDDLLULLDDDRRRRDLL", "A7 UURrRDRRRRUUUULULLDDL"],
      meatballs: "C4 G4 F5",
      olives: "H4 F7",
    },
    "E5",
  ),
  Dish(
    "Hold the Olives",
    "Olives ride along too. If one shares a square with a meatball, the mouthful is spoiled.",
    Recipe { noodles: ["B2 RRRRRRDDLLLLLLDDRRRRRRDDLLLLLL"], meatballs: "G4 F6", olives: "H4 D8" },
    "B5 B5",
  ),
  Dish(
    "Two at Once",
    "A fork in a crossing catches both noodles.",
    Recipe {
      noodles: ["C2 LDDDRRRRRRUUUL", "F1 LDDDdDDDLLULL"],
      meatballs: "B5 H5 E2 E8",
      olives: "B4 H3 C7",
    },
    "E5",
  ),
  Dish(
    "All Change",
    "Where its noodle dives under another, a rider drops onto the one on top.",
    Recipe {
      noodles: ["B3 DDDRRRrRRDDL", "C2 RRRRDDLDDDLLDD"],
      meatballs: "C6 F2",
      olives: "B4 D8",
    },
    "H6 G4",
  ),
  Dish(
    "Aglio e Olio",
    "A noodle that passes over another keeps its riders.",
    Recipe {
      noodles: ["F6 RRUULLLlLLLURRrRR", "C1 DddDDDDDRUUUUUUUR"],
      meatballs: "F4 A3",
      olives: "C1 C9",
    },
    "E4 D4",
  ),
  Dish(
    "Tricolore",
    "A meatball can wait at a crossing for the next twirl.",
    Recipe {
      noodles: ["F9 RURUUULLDDLUUUUUU", "G6 uULlLUrRRRRDDDDlL", "B7 DRUUUUUUURDrRRRdD"],
      meatballs: "E5 H2 E1",
      olives: "C1 D2 C3",
    },
    "C5 E3",
  ),
  Dish(
    "Puttanesca",
    "Without the olives, this would take one twirl.",
    Recipe {
      noodles: ["F5 DLLDrRrRuUURULLLL", "I6 LLDDLLUuUURuURR"],
      meatballs: "E5 H2",
      olives: "F2 G3",
    },
    "E6 E7 E7",
  ),
  Dish(
    "Cacio e Pepe",
    "A crossing lasts only until one of its noodles is reeled past it.",
    Recipe {
      noodles: ["H7 lLlLllLUUUURRUURR", "D8 lLUUrRRRdDDRUUUUU", "D4 LDDDDDRRUUuUURDrR"],
      meatballs: "D8 F4 C5",
      olives: "D4 G4 A4 D1",
    },
    "E6 E7 E6",
  ),
  Dish(
    "Carbonara",
    "Meatballs that share a square travel together from then on.",
    Recipe {
      noodles: ["A7 RrRUlLUUuUrRRrRRD", "E3 uULLDDDDDDDRDRRUU", "G3 uULDDDDLLllLUURrR"],
      meatballs: "E5 C1 B7",
      olives: "E9 A7 D9 A3",
    },
    "E2 B5 C2",
  ),
  Dish(
    "Amatriciana",
    "Choose where they'll meet, and work backward.",
    Recipe {
      noodles: [
        "G5 uuUULLDDdddDDDLLU",
        "H5 RUULLLlLlLDrrRRRR",
        "F9 UlLUuuUuUULDDDDdD",
        "F5 LLlLLDDRURRRRRRRD",
      ],
      meatballs: "F9 B6 I6 F6",
      olives: "A6 H4 G2 I4 C9",
    },
    "D5 E6 C6",
  ),
  Dish(
    "Nero di Seppia",
    "Whatever is in the fork's own square stays put.",
    Recipe {
      noodles: [
        "G7 DDLLLLURuUuUUUURR",
        "A5 RRRRRDDLLLLLURRrR",
        "B8 uuuuuURrRRRRDDDDD",
        "E4 lLLLURRrRRRrRDlLL",
      ],
      meatballs: "C7 F5 E9 A6",
      olives: "D1 C5 C4 F2 E4",
    },
    "E1 A7 D7",
  ),
  Dish(
    "Arrabbiata",
    "The olives double the length of this one.",
    Recipe {
      noodles: ["I7 UUUUlLLDDDRRDDLLL", "E9 RuULUUrRUuUULLLLD", "D5 ULLLURRRRDrrRUUlL"],
      meatballs: "F1 A3 E6",
      olives: "E7 C2 E8 H7",
    },
    "D3 G3 H6 F4",
  ),
  Dish(
    "Alla Norma",
    "Every twirl eats some of the road, so mind the order.",
    Recipe {
      noodles: [
        "E5 UULLLLDDDDRrrRRRR",
        "E2 ULLDdDDdDDDRUUuUU",
        "F6 ddDLuuULLLUUuUrR",
        "B8 rrRRRuUUUUUULDDD",
      ],
      meatballs: "E6 A3 B8 G4",
      olives: "C5 D1 E4 B2 B5",
    },
    "E8 A7 D7 C9",
  ),
  Dish(
    "Arcobaleno",
    "A noodle on top makes a good place to leave an olive.",
    Recipe {
      noodles: [
        "D6 dDDRRUUULUuUUULLD",
        "D5 LLLDDrRRRrRRuUUUU",
        "C4 lLURRRrRRrRDDDLLU",
        "B2 dDdDDDRrRrRR",
        "G4 uUULDlLdDRR",
      ],
      meatballs: "G1 A4 E6 D2 F4",
      olives: "F3 C2 D1 H7 I3 C1",
    },
    "H6 F4 I4 E4",
  ),
  Dish(
    "Sunday Lunch",
    "Take your time. Nobody is leaving the table.",
    Recipe {
      noodles: [
        "G3 DDdDdDLLLLUUuULUU",
        "D8 lLULURRRrRRrRDLlL",
        "F4 rRdDdDLLLUUUUUlLU",
        "F1 RDLLLDDDrRrRRUULU",
      ],
      meatballs: "E3 I5 B6 F8 G1",
      olives: "H2 H4 C2 I7 D8 F4 B7",
    },
    "G5 C7 D5 F5 E6",
  ),
  Dish(
    "Nonna's Knot",
    "Six meatballs in five twirls. She does it without looking.",
    Recipe {
      noodles: [
        "A5 RrRRULULuURRRdDDD",
        "F8 LLLLUUuUUURRRRRRD",
        "C4 DDlLDrRdDRRuUURDR",
        "F9 RURUUuULUuU",
        "I3 DDLLDrRD",
      ],
      meatballs: "F3 A7 B2 D5 D1 D8",
      olives: "C1 H2 C7 F8 G4 H4 G5",
    },
    "F3 C1 B3 F7 B4",
  ),
]
