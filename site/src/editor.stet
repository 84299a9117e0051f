// Every change to the plan goes through here, so that it's one step to undo.
import extra/undo
import ./pitch
import ./rules/lawn { Point }
import ./rules/layouts
import ./rules/pieces { Piece }
import ./rules/plan { Plan }

pub const most_undo_steps = 200

var history = undo.History<Plan>.new(max_steps: most_undo_steps)
var selection: Piece? = none

// The plan from before a change that's still under way, such as a drag.
var before: Plan? = none

// A plan that will replace this one, if the person agrees.
var replacement: Plan? = none

// A piece that's being dragged. `grabbed_at` is where in its drawing the pointer went down,
// `window_y` is how far down the window that was, and `start` is the plan at that moment.
pub data Grip { piece: Piece, pointer: Int, grabbed_at: Point, window_y: F64, start: Plan }

pub var grip: Grip? = none

pub live selected = if @selection is some(piece) and piece.is_in(pitch.plan) {
  some(piece)
} else {
  none
}

pub live is_changing = @grip is not none or @before is not none
pub live is_asking_to_replace = @replacement is not none
pub live can_undo = @history.can_undo()
pub live can_redo = @history.can_redo()

pub fn select(piece: Piece?) { @selection = piece }

// Shows a change that isn't over yet. `finish` or `cancel` ends it.
pub fn preview(take next: Plan) {
  if @before is none { @before = pitch.plan }
  pitch.show(next)
}

// Shows what's been typed so far. It's saved at once, since a field can be removed or the page
// closed with no warning. All the typing is still one step to undo.
pub fn type_in(take next: Plan) {
  preview(next)
  pitch.save()
}

// The press that starts a drag also takes the focus from a field, and that mustn't end the drag.
pub fn leave_field() {
  if @grip is none { finish() }
}

pub fn finish() {
  @grip = none
  earlier = replace(edit @before, none) else return
  if earlier == pitch.plan { return }
  @history.record(earlier)
  pitch.save()
}

pub fn cancel() {
  @grip = none
  earlier = replace(edit @before, none) else return
  pitch.show(earlier)
  pitch.save()
}

pub fn change(take next: Plan) {
  finish()
  preview(next)
  finish()
}

// Only one plan is kept, and Undo can't be relied on to bring one back. So this asks before it
// replaces the whole plan, unless there's no work in that to lose.
pub fn start_over(take next: Plan) {
  @replacement = next
  if layouts.is_ready_made(pitch.plan) { replace_plan() }
}

pub fn keep_plan() { @replacement = none }

// This can be undone like any other change.
pub fn replace_plan() {
  next = @replacement.take() else return
  finish()
  select(none)
  @before = pitch.plan
  pitch.put_up(next)
  finish()
}

// Undo would now erase the other tab's work, and a drag might hold a piece that has gone.
pub fn follow_other_tab() {
  (@grip, @before, @selection) = (none, none, none)
  @history.clear()
  pitch.show_saved()
}

// A drawing calls this for every press, after the piece that was pressed has selected itself. A
// second finger, or another mouse button, doesn't disturb a drag.
pub fn grab(event: PointerEvent) {
  if event.button != 0 or (@grip is some(held) and held.pointer != event.id) { return }
  finish()
  if event.target_is_self { return select(none) }
  piece = @selected else return
  @grip = Grip {
    piece,
    pointer: event.id,
    grabbed_at: pointer_of(event),
    window_y: event.client_y,
    start: pitch.plan,
  }
}

fn pointer_of(event: PointerEvent) -> Point { Point { x: event.x, y: event.y } }

// How many pixels the pointer has moved across its drawing since it went down.
pub fn Grip.pull(self, event: PointerEvent) -> Point { pointer_of(event) - @grabbed_at }

pub fn grip_of(event: PointerEvent) -> Grip? {
  if @grip is some(held) and held.pointer == event.id { held } else { none }
}

pub fn release(event: PointerEvent) {
  if grip_of(event) is not none { finish() }
}

pub fn lose_pointer(event: PointerEvent) {
  if grip_of(event) is not none { cancel() }
}

// `next` is the plan with this new piece in it, which is selected and given the focus.
pub fn add(piece: Piece, take next: Plan) {
  change(next)
  select(piece)
  Window.focus(piece.id())
}

pub fn remove(piece: Piece) {
  if not piece.can_leave(pitch.plan) { return }
  select(none)
  change(pieces.without(pitch.plan, piece))
}

pub fn undo() { travel(is_back: true) }

pub fn redo() { travel(is_back: false) }

fn travel(is_back: Bool) {
  finish()
  var plan = copy pitch.plan
  if is_back { @history.undo(edit plan) } else { @history.redo(edit plan) }

  // If a piece has come or gone, the selected index may now mean another one.
  if pieces.counts_in(plan) != pieces.counts_in(pitch.plan) { select(none) }
  pitch.show(plan)
  pitch.save()
}
