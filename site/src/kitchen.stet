// The draft in the kitchen, and the tool that's in the cook's hand.
import extra/undo { History }
import ./rules/dish { Dish }
import ./rules/draft { Draft }
import ./rules/kitchen_rules { Refusal }
import ./rules/laying
import ./rules/plate { Topping }
import ./rules/postcard { Postcard, read_code }
import ./rules/square { Square }
import ./serving { serve_draft }
import ./words

pub table Tool   | label: Str       | advice: Str {
  noodle         | "Noodle"         | "Drag to lay a noodle, or press its squares in turn. Start at a noodle's end to pick it up again."
  swap           | "Swap"           | "Press a crossing to put the other strand on top."
  meatball       | "Meatball"       | "Press a square that has a noodle to put a meatball there."
  olive          | "Olive"          | "Press a square that has a noodle to put an olive there."
  remove_topping | "Remove topping" | "Press a meatball or an olive to remove it."
  remove_noodle  | "Remove noodle"  | "Press a noodle to remove it, with any toppings that it leaves bare."
}

const draft_key = "draft"

pub var is_open = false
pub var draft = Draft.empty()
pub var tool = Tool.noodle

// Why the latest edit or Serve was refused.
pub var refusal: Text? = none

// The squares of the noodle that's being laid, which don't change the draft until it's finished.
pub var path = List<Square>()

// While the noodle is being dragged, the path as it was before.
var before_drag: List<Square>? = none

// Whether the draft couldn't be kept.
pub var has_failed = false

var history = History<Draft>.new(max_steps: Size.max_items())

// Whether the latest edit was to the name, so that a spell of typing is one step for Undo.
var is_naming = false

pub live is_laying = not @path.is_empty()
pub live is_dragging = @before_drag is not none
pub live can_undo = @is_laying or @history.can_undo()

pub fn enter() {
  if not @has_failed {
    @draft = read_code(Storage.get(:local, draft_key) else "") else Draft.empty()
  }

  @is_open = true
  @tool = :noodle
  Window.focus("plate")
}

pub fn leave() {
  @is_open = false
  @history.clear()
  @is_naming = false
  @before_drag = none
  Window.focus("plate")
  drop_noodle()
}

pub action serve() {
  skip if running

  await serve_draft(@draft) catch flaw {
    @refusal = words.why_unserved(flaw)
    return
  }

  leave()
}

pub fn finish_and_serve() {
  finish_noodle()
  if @refusal is none { serve() }
}

pub fn choose_tool(chosen: Tool) {
  @tool = chosen
  finish_noodle()
  @path = []
}

pub fn use_tool(square: Square) {
  _ = match @tool {
    :noodle => if @path.last() == square { finish_noodle() } else { lead_to(square) }
    :swap => change_to(@draft.swapped(square))
    :meatball => change_to(@draft.with_topping(Topping { kind: :meatball, square }))
    :olive => change_to(@draft.with_topping(Topping { kind: :olive, square }))
    :remove_topping => change_to(@draft.without_topping(square))
    :remove_noodle => change_to(@draft.without_top_noodle(square))
  } catch reason {
    refuse(reason)
  }
}

fn lead_to(square: Square) {
  _ = set_path(laying.lead(@draft, @path, square)) catch reason { refuse(reason) }
}

// A drag begins with a press. Returns false if that's refused.
pub fn begin_drag(from: Square) -> Bool {
  @before_drag = @path
  lead_to(from)
  @refusal is none
}

// A drag that has been stopped keeps the reason that stopped it, until it finds a way on.
pub fn drag_to(square: Square) {
  _ = set_path(laying.drag(@draft, @path, square)) catch reason {
    if @refusal is none { refuse(reason) }
  }
}

// Lays the noodle that has been dragged to `end`, or else goes back to the path before the drag.
pub fn end_drag(end: Square?) {
  before = @before_drag.take() else return
  if @is_laying and end == @path.last() { finish_noodle() }
  if @is_laying { @path = before }
}

// A noodle that was picked up goes back as it was.
pub fn drop_noodle() { set_path([]) }

fn set_path(squares: [Square]) {
  @path = squares
  @refusal = none
  serve.stop()
}

pub fn finish_noodle() {
  @refusal = none
  if not @is_laying { return }
  next = laying.finish(@draft, @path) catch reason {
    refuse(reason)
    if reason == :too_short { @path = [] }
    return
  }

  // Storing a draft that hasn't changed would lose another tab's edit.
  if next == @draft { drop_noodle() } else { change_to(next) }
}

pub fn start_empty() { change_to(Draft.empty()) }

pub fn start_from(dish: Dish) {
  _ = change_to(Draft(dish.name, dish.puzzle.plate)) catch reason { refuse(reason) }
}

pub fn rename(name: Str) {
  if not @is_naming { @history.record(@draft) }
  @draft.name = name
  settle()
  @is_naming = true
}

pub fn take_back() {
  if @is_laying {
    set_path(@path[..@path.size - 1])
  } else if @history.undo(edit @draft) {
    settle()
  }
}

fn refuse(reason: Refusal) { @refusal = words.why_refused(reason) }

fn change_to(next: Draft) {
  if next != @draft { @history.record(@draft) }
  @draft = next
  @path = []
  settle()
}

// Keeps the draft as it now is, and drops whatever was about the draft as it used to be.
fn settle() {
  @has_failed = not Storage.set(:local, draft_key, Postcard(@draft.name, @draft.plate).code())
  @is_naming = false
  @refusal = none
  serve.stop()
}
