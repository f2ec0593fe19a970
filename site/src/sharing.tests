import test_tabs { BrowserTab, css, open_tab, wait }
import ./cook {
  apply, enter_kitchen, kept_dishes, lay_crossroads, layers, my_dishes, serve, shelve, stock_shelf,
}
import ./diner {
  a_moment, choose, follow_hint, order_special, plate_label, seen, sit_down, text_of, twirl,
}
import ./rules/helpers { crossroads, dish_named }
import ./rules/plate { Plate }

with test_tabs

// The link's path and fragment.
fn copy_link(tab: BrowserTab) -> Text {
  tab.click("Copy link")
  link = tab.copied() else panic("nothing was copied")
  expect link.starts_with("http") and link.size <= 2000 and tab.is_visible("The link is copied.")
  "/#{link.cut_text("/#").1 else panic("it has no fragment")}"
}

fn address_of(name: Str, plate: Plate) -> Text { "/#dish={Postcard(name, plate).code()}" }

fn friend_opens(address: Str) -> BrowserTab {
  tab = open_tab(address, browser: "friend")
  tab.set_reduced_motion(true)
  wait(a_moment)
  tab
}

test "a link serves its dish without the sender's twirls, and acts once" {
  set_time_limit(2m)
  tab = sit_down()
  lay_crossroads(tab)
  serve(tab)
  link = copy_link(tab)
  twirl(tab, "B5")
  expect copy_link(tab) == link

  friend = friend_opens(link)
  expect seen(friend) == "Crossroads | 0 | B5, G5" and text_of(friend, "#par") == "2"
  twirl(friend, "B5")
  for _ in 0..2 {
    friend.visit(link)
    wait(a_moment)
    expect seen(friend) == "Crossroads | 1 | B5, E5" and my_dishes(friend) == "Crossroads | Par 2"
    choose(friend, "Tricolore")
    friend.reload()
    wait(a_moment)
    expect text_of(friend, ".dish h2") == "Tricolore" and friend.address() == "/"
  }
}

// Links like this one have been sent, so it's written out and not made by today's code.
const old_link = "/#dish=eyJuYW1lIjoiQ3Jvc3Nyb2FkcyIsIm5vb2RsZXMiOlsiU1V0TlQxQlRWVmRaIiwiQ1JzdFAxRmpkWWVaIl0sInRvcHBpbmdzIjoiU2xTSCJ9"

test "an old link still serves its dish, and is copied as the same text" {
  tab = friend_opens(old_link)
  expect seen(tab) == "Crossroads | 0 | B5, G5" and text_of(tab, "#par") == "2"
  expect layers(tab, "E5") == "Tomato noodle over Egg noodle"
  expect copy_link(tab) == old_link
}

test "a noodle that was picked up and lengthened plays the same from a link" {
  set_time_limit(2m)
  tab = sit_down()
  lay_crossroads(tab)
  apply(tab, "Swap", "E5")
  apply(tab, "Noodle", "A5 A3 G3 G3")
  apply(tab, "Meatball", "F3")
  serve(tab)
  for player in [tab, friend_opens(copy_link(tab))] {
    expect text_of(player, "#par, .lengths li > :is(:first-child, .sum)")
      == "3 | Egg | 17 + 0 = 17 | Tomato | 9 + 0 = 9"
    for name in ["E3", "E5"] {
      expect layers(player, name) == "Egg noodle over Tomato noodle"
    }

    twirl(player, "A3 A3 A3")
    expect player.count(css(".verdict .earned")) == 3
  }
}

test "a friend on a phone is told how to play, with the whole plate in view" {
  friend = friend_opens(address_of("Crossroads", crossroads().plate))
  friend.resize(390, 600)
  expect friend.is_visible(
    "Made in a home kitchen. Press a noodle to twirl it, and keep the olives out."
  )
  (note, plate) = (friend.bounding_box(css(".dish p")), friend.bounding_box(css("#plate")))
  expect note.y >= 0.0 and note.y + note.height <= plate.y and plate.y + plate.height <= 600.0
  expect not friend.overflows_horizontally(css("html"))
}

test "a name comes through a link just as it was typed" {
  set_time_limit(2m)
  name = each("<b>Zoë & 麺</b> #1?", "👩\u{200d}🍳")
  tab = sit_down()
  lay_crossroads(tab)
  tab.type("Name", name)
  serve(tab)
  friend = friend_opens(copy_link(tab))
  expect text_of(friend, ".dish h2") == name and my_dishes(friend) == "{name} | Par 2"
}

test "an invisible name is refused from the kitchen or a link, and one that's kept is damaged" {
  set_time_limit(2m)
  name = each("\u{200b}", "\u{3164}", "\u{2060} \u{200d}")
  reason = "A dish needs a name of 1 to 24 characters."
  tab = sit_down()
  lay_crossroads(tab)
  tab.type("Name", name)
  serve(tab)
  expect text_of(tab, "#remark.trouble") == reason
  tab.visit(address_of(name, crossroads().plate))
  wait(a_moment)
  expect text_of(tab, ".complaint p") == "That link's dish can't be served. {reason}"
  expect kept_dishes(tab).is_empty()

  tab.store(:local, "table", shelve(tab, name, 1))
  tab.reload()
  expect text_of(tab, ".dish h2") == "One Twirl" and my_dishes(tab) == ""
  expect kept_dishes(tab).is_empty()
}

test "a link to one of the sixteen serves the menu's dish, and adds nothing" {
  tab = sit_down()
  choose(tab, "Nonna's Knot")
  friend = friend_opens(copy_link(tab))
  friend.reload()
  expect text_of(friend, ".dish h2, #par") == "Nonna's Knot | 5" and kept_dishes(friend).is_empty()
}

test "a link to a special joins My dishes, unless it's this browser's own latest" {
  set_time_limit(3m)
  (tab, friend) = (sit_down(), friend_opens("/"))
  for player in [tab, friend] {
    player.click("Menu")
    order_special(player)
  }

  sent = plate_label(tab)
  expect plate_label(friend) != sent
  for player in [tab, friend] { follow_hint(player) }
  own = plate_label(friend)
  link = copy_link(tab)
  friend.visit(link)
  wait(a_moment)
  expect plate_label(friend) == sent and my_dishes(friend) == "Chef's Special | Par 3"
  friend.reload()
  expect plate_label(friend) == sent and text_of(friend, "#twirls") == "0"
  friend.click("Menu")
  friend.click(css(".special .choice"))
  expect plate_label(friend) == own and text_of(friend, "#twirls") == "1"

  choose(tab, "Tricolore")
  tab.visit(link)
  expect text_of(tab, ".dish h2, #twirls") == "Chef's Special | 1" and my_dishes(tab) == ""
}

fn all_kept(tab: BrowserTab) -> List<(Text, Text?)> {
  tab.stored_keys(:local).map(key => (key, tab.stored(:local, key)))
}

test "a link that's cut off or altered is refused, and nothing changes" {
  set_time_limit(3m)
  plate = crossroads().plate
  whole = address_of("Crossroads", plate)
  tab = friend_opens("/")
  twirl(tab, "E5")
  tab.visit(whole)
  wait(a_moment)
  twirl(tab, "B5")
  before = all_kept(tab)
  (damaged, unfit) =
    ("That link is damaged, so nothing has changed.", "That link's dish can't be served.")
  cross: List<Text> = ["A5 RRRrRRRR", "E1 DDDDDDDD"]
  for (address, said) in [
    ("{whole[..whole.size / 2]}", "{damaged}"),
    ("/#dish=%E0%A4%", "{damaged}"),
    (
      address_of(
        "Crossroads",
        helpers.cook(cross + ["B2 R", "B3 R", "B7 R", "B8 R"], "B5 G5", "E8"),
      ),
      "{damaged}",
    ),
    (address_of("Crossroads", helpers.cook(cross, "B5 G5", "E8 B5")), "{damaged}"),
    (
      address_of("Crossroads", helpers.cook(cross, "B5")),
      "{unfit} A dish needs two meatballs or more.",
    ),
    (address_of("x".repeat(25), plate), "{unfit} A dish needs a name of 1 to 24 characters."),
    (
      address_of("Monday Lunch", dish_named("Sunday Lunch").puzzle.plate),
      "{unfit} There's no finish within 4 twirls.",
    ),
  ] {
    opened = friend_opens(address)
    expect text_of(opened, ".complaint p") == said
    expect seen(opened) == "Crossroads | 1 | B5, E5" and all_kept(opened) == before
    opened.click("Dismiss")
    expect opened.count(css(".complaint")) == 0 and opened.address() == "/"
    opened.close()
  }
}

test "a link to a thirteenth dish is served unkept, and the twelve stay" {
  tab = sit_down()
  twelve = stock_shelf(tab, 12)
  tab.visit(address_of("Crossroads", crossroads().plate))
  wait(a_moment)
  expect text_of(tab, ".dish h2, #unkept")
    == "Crossroads | This dish isn't kept. My dishes is full."
  expect kept_dishes(tab) == twelve.sorted()
}

test "the search for a link's par can be canceled" {
  tab = open_tab(address_of("Crossroads", crossroads().plate))
  tab.click("Cancel")
  wait(a_moment)
  expect text_of(tab, ".dish h2") == "One Twirl" and all_kept(tab).is_empty()
}

// Puts a link that won't be served in the address bar, and returns the complaint that's expected.
fn visit_in_vain(tab: BrowserTab, fault: Str) -> Text {
  (address, said) = match fault {
    "damaged" => ("/#dish=abc", "That link is damaged, so nothing has changed.")
    "unfit" => (
      address_of("Lonely", helpers.cook(["A5 RR"], "B5")),
      "That link's dish can't be served. A dish needs two meatballs or more.",
    )
    "unsolved" => (
      address_of("Five", helpers.cook(["B2 RRRRRRDDLLLLLLDDRRRRRRDDLLLLLL"], "B2 G8")),
      "That link's dish can't be served. There's no finish within 4 twirls.",
    )
    else => (address_of("Crossroads", crossroads().plate), "")
  }

  tab.visit(address)
  if fault == "canceled" { tab.click(css(`[aria-label="Opening a link"] button`)) }
  wait(a_moment)
  said
}

fn hold_the_egg(tab: BrowserTab) {
  lay_crossroads(tab)
  apply(tab, "Remove noodle", "E2")
  apply(tab, "Noodle", "A5 A3")
}

test "a link that isn't served leaves the kitchen open, with its Undo and the noodle that's held" {
  set_time_limit(2m)
  tab = sit_down()
  hold_the_egg(tab)
  said = visit_in_vain(tab, each("damaged", "unfit", "canceled"))
  expect text_of(tab, ".complaint p") == said
  expect text_of(tab, ".dish h2, #remark")
    == "The kitchen | Press the next square, or A3 again to finish the noodle."
  tab.press("escape")
  tab.click("Undo")
  expect layers(tab, "E8") == "olive over Tomato noodle" and layers(tab, "A3") == "bare plate"
}

test "wherever the player is, a link that isn't served changes nothing but to say why" {
  set_time_limit(3m)
  tab = sit_down()
  _ = stock_shelf(tab, 1)
  twirl(tab, "D4")
  place = each("holding", "tool", "kitchen help", "hint", "verdict", "menu")
  match place {
    "hint" => tab.click("Hint")
    "verdict" => twirl(tab, "D4")
    "menu" => tab.click("Menu")
    else => hold_the_egg(tab)
  }

  wait(a_moment)
  match place {
    "tool" => apply(tab, "Swap", "B5")
    "kitchen help" => tab.click("How to play")
    else => {}
  }

  if tab.count(css("dialog")) == 0 { tab.hover(css("h1")) }
  before = (tab.screen(), all_kept(tab), tab.stored(:session, "table"))
  for fault in ["damaged", "unfit", "unsolved", "canceled"] {
    said = visit_in_vain(tab, fault)
    expect text_of(tab, ".complaint p") == said
    if fault != "canceled" { tab.click("Dismiss") }
    if tab.count(css("dialog")) == 0 { tab.hover(css("h1")) }
    expect (tab.screen(), all_kept(tab), tab.stored(:session, "table")) == before
  }
}

// Stet's dialog declines its question at any change of address.
test "a link that isn't served declines to remove a dish, and leaves the menu open" {
  tab = sit_down()
  kept = stock_shelf(tab, 1)
  tab.click("Menu")
  wait(a_moment)
  tab.click("Remove No. 1")
  _ = visit_in_vain(tab, "damaged")
  tab.click("Dismiss")
  expect tab.is_enabled("Remove No. 1") and kept_dishes(tab) == kept
}

test "a damaged link doesn't stop the kitchen's own search" {
  set_time_limit(2m)
  tab = sit_down()
  lay_crossroads(tab)
  tab.click("Serve")
  _ = visit_in_vain(tab, "damaged")
  expect my_dishes(tab) == "Crossroads | Par 2"
}

test "the complaint is in view on a phone that had been scrolled down" {
  tab = sit_down()
  tab.resize(390, 600)
  enter_kitchen(tab)
  tab.hover("Leave the kitchen")
  expect tab.bounding_box(css("header")).y < -300.0
  _ = visit_in_vain(tab, "damaged")
  expect tab.bounding_box(css(".complaint p")).y >= 0.0
}

test "a link that's served leaves the kitchen" {
  set_time_limit(2m)
  tab = sit_down()
  hold_the_egg(tab)
  tab.click("How to play")
  tab.visit(address_of("Crossroads", crossroads().plate))
  wait(a_moment)
  expect seen(tab) == "Crossroads | 0 | B5, G5" and tab.count(css("dialog")) == 0
}

type LockedClipboard {}

LockedClipboard is Copier {
  fn write(self, _text: Str) -> Copier.write { :refused }
}

test "a link that the browser won't copy is shown" with Copier = LockedClipboard {} {
  tab = sit_down()
  tab.click("Copy link")
  expect not tab.is_visible("The link is copied.")
  wait(10s)
  expect tab.is_focused(css(".share input"))
  expect tab.value(css(".share input"))
    .ends_with(address_of("One Twirl", dish_named("One Twirl").puzzle.plate))
  choose(tab, "Tricolore")
  expect tab.count(css(".share input")) == 0
}
