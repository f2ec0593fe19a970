import ./helpers { at, cook, crossroads, squares }
import ./menu { dishes }

fn served(draft: Draft) -> Dish fails Flaw {
  var tasting = Tasting(Entree(draft))
  loop {
    if tasting.advance(10) is some(dish) { return dish }
  }
}

fn named(name: Str) -> Draft { Draft(name, crossroads().plate) }

test "the par depends on which strand is on top" {
  expect served(crossroads()).puzzle.par() == 2
  expect served(crossroads().swapped(at("E5"))).puzzle.solution == [at("D5")]
}

test "the search looks four twirls ahead, and no further" {
  route: List<Text> = ["B2 RRRRRRDDLLLLLLDDRRRRRRDDLLLLLL"]
  expect served(Draft("Four", cook(route, "B2 H8"))).puzzle.par() == 4
  five = cook(route, "B2 G8")
  expect served(Draft("Five", five)) fails Flaw.no_finish

  :solved(solution) = solve(five, 5) else panic("it takes five")
  expect open_jar(json.encode(Jar {
    added: Clock.now(),
    postcard: Postcard("Five", five),
    solution,
  })) is none
}

test "a dish needs two meatballs" {
  expect Entree(crossroads().without_topping(at("B5"))) fails Flaw.too_few_meatballs
}

const kiss = "👩🏽\u{200d}❤\u{fe0f}\u{200d}💋\u{200d}👨🏿"

test "a name has 1 to 24 characters once it's trimmed, in any script" {
  character = each("a", "麺", "🍝", "e\u{308}", "कि", kiss)
  for count in [1, 24] {
    expect Entree(named("\u{3000} {character.repeat(count)}\t")).name == character.repeat(count)
  }

  for count in [0, 25] {
    expect Entree(named("\u{a0}{character.repeat(count)} ")) fails Flaw.bad_name
  }
}

fn characters_with(property: Str) -> List<Char> {
  ranges = unicode.property_ranges(property) else panic("there's no such property")
  var characters = List<Char>()
  for at in 0..ranges.size by 2 {
    for code in ranges[at]..=ranges[at + 1] { characters.push(Char.of(u32(code)) else continue) }
  }

  characters
}

test "no invisible character is a name by itself, and each is kept inside one" {
  set_time_limit(2m)
  var draft = crossroads()
  for character in characters_with(each("White_Space", "Cc", "Default_Ignorable_Code_Point")) {
    for name in ["{character}", "\u{200b}{character}\u{1}"] {
      draft.name = name
      expect Entree(draft) fails Flaw.bad_name
    }

    draft.name = "\u{200b}{character}a{character}\u{200b}"
    expect Entree(draft).name == draft.name
  }
}

test "a mark, a blank pattern or a private character is still a name" {
  name = each("\u{301}", "\u{2800}", "\u{e000}", "\u{600}")
  expect Entree(named(name)).name == name
}

test "the longest name and more noodle than a plate holds leave 300 characters of a link free" {
  // JSON takes six bytes for a control character.
  name = "\u{1}".repeat(23) + "e" + "\u{301}".repeat(408)
  expect Entree(named(name)).name == name
  expect Entree(named(name + "\u{301}")) fails Flaw.bad_name
  noodles = List.filled(5, List.filled(30, u8(0)))
  expect "#dish={Postcard { name, noodles, toppings: List.filled(13, u8(0)) }.code()}".size <= 1700
}

test "an id follows the name and the plate, and not how the plate was laid" {
  id = Entree(crossroads()).id()
  expect Entree(crossroads().swapped(at("E5")).swapped(at("E5"))).id() == id
  expect id_of("Crossroads", cook(["I5 LLLlLLLL", "E9 UUUUUUUU"], "G5 B5", "E8")) == id

  expect Entree(named("crossroads")).id() != id
  for other in [
    cook(["A5 RRRRRRRR", "E1 DDDdDDDD"], "B5 G5", "E8"),
    cook(["E1 DDDDDDDD", "A5 RRRrRRRR"], "B5 G5", "E8"),
    cook(["A5 RRRrRRR", "E1 DDDDDDDD"], "B5 G5", "E8"),
    cook(["A5 RRRrRRRR", "E1 DDDDDDDD"], "B5 E8", "G5"),
  ] {
    expect id_of("Crossroads", other) != id
  }
}

test "a copy of a dish on the menu gets its par, and reads back from storage" {
  set_time_limit(2m)
  original = dishes[each(0..12)]
  dish = served(Draft(original.name, original.puzzle.plate))
  expect dish.puzzle.par() == original.puzzle.par() and dish.id != original.id
  opened = open_jar(preserve(dish, Clock.now())) else panic("it was dropped")
  expect opened.id == dish.id and opened.puzzle.solution == dish.puzzle.solution
}

test "a kept dish whose solution is too short, too long or wrong is dropped" {
  solution = squares(each("", "B5", "D5 B5 F5", "A3 A3"))
  expect finishes(crossroads().plate, solution) == (solution.size == 3)
  postcard = Postcard("Crossroads", crossroads().plate)
  expect open_jar(json.encode(Jar { added: Clock.now(), postcard, solution })) is none
}
