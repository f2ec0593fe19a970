// The draft in the kitchen, and the tool that's in the cook's hand.
import extra/undo { History }
import ./rules/dish { Dish }
import ./rules/draft { Draft, Refusal }
import ./rules/plate { Topping }
import ./rules/postcard { Postcard, read_code }
import ./rules/square { Square }

pub table Tool   | label: Str       | advice: Str {
  swap           | "Swap"           | "Press a crossing to put the other strand on top."
  meatball       | "Meatball"       | "Press a square that has a noodle to put a meatball there."
  olive          | "Olive"          | "Press a square that has a noodle to put an olive there."
  remove_topping | "Remove topping" | "Press a meatball or an olive to remove it."
  remove_noodle  | "Remove noodle"  | "Press a noodle to remove it, with any toppings that it leaves bare."
}

const draft_key = "draft"

pub var is_open = false
pub var draft = Draft.empty()
pub var tool = Tool.swap
pub var refusal: Refusal? = none

// Whether the draft couldn't be kept.
pub var has_failed = false

var history = History<Draft>.new(max_steps: Size.max_items())

// Whether the latest edit was to the name, so that a spell of typing is one step for Undo.
var is_naming = false

pub live can_undo = @history.can_undo()

pub fn enter() {
  if not @has_failed {
    @draft = read_code(Storage.get(:local, draft_key) else "") else Draft.empty()
  }

  @is_open = true
  @tool = :swap
  Window.focus("plate")
}

pub fn leave() {
  @is_open = false
  @history.clear()
  @is_naming = false
  @refusal = none
}

pub fn pick_up(chosen: Tool) {
  @tool = chosen
  @refusal = none
}

pub fn use_tool(square: Square) {
  _ = change_to(match @tool {
    :swap => @draft.swapped(square)
    :meatball => @draft.with_topping(Topping { kind: :meatball, square })
    :olive => @draft.with_topping(Topping { kind: :olive, square })
    :remove_topping => @draft.without_topping(square)
    :remove_noodle => @draft.without_noodle(square)
  }) catch reason {
    @refusal = reason
  }
}

pub fn start_empty() { change_to(Draft.empty()) }

pub fn start_from(dish: Dish) {
  _ = change_to(Draft(dish.name, dish.puzzle.plate)) catch reason { @refusal = reason }
}

pub fn rename(name: Str) {
  if not @is_naming { @history.record(@draft) }
  @draft.name = name
  settle()
  @is_naming = true
}

pub fn take_back() {
  if @history.undo(edit @draft) { settle() }
}

fn change_to(next: Draft) {
  if next != @draft { @history.record(@draft) }
  @draft = next
  settle()
}

// Keeps the draft as it now is, and drops whatever was about the draft as it used to be.
fn settle() {
  @has_failed = not Storage.set(:local, draft_key, Postcard(@draft.name, @draft.plate).code())
  @is_naming = false
  @refusal = none
}
