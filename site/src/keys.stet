// The keyboard's shortcuts.
import widgets/shortcuts { Command }
import ./editor
import ./pitch
import ./rules/lawn { Point }
import ./rules/pieces { Piece }

pub type PageAction = undo | redo | let_go
pub type PieceAction = move(right: Int, down: Int) | lift(Int) | turn | adjust | remove

pub const always: List<Command<PageAction>> = [
  Command { id: :undo, label: "Undo", keys: "mod+z" },
  Command { id: :redo, label: "Redo", keys: "mod+shift+z" },
  Command {
    id: :let_go,
    label: "Cancel a drag, go back to the piece, or select nothing",
    keys: "escape",
  },
]

// These only work while a piece has the focus, so that sliders and scrolling keep their keys.
pub const on_a_piece: List<Command<PieceAction>> = [
  Command { id: :move(-1, 0), label: "Move left", keys: "left" },
  Command { id: :move(1, 0), label: "Move right", keys: "right" },
  Command { id: :move(0, -1), label: "Move up the plan", keys: "up" },
  Command { id: :move(0, 1), label: "Move down the plan", keys: "down" },
  Command { id: :lift(1), label: "Raise", keys: "shift+up" },
  Command { id: :lift(-1), label: "Lower", keys: "shift+down" },
  Command { id: :turn, label: "Turn a table", keys: "r" },
  Command { id: :adjust, label: "Set its name or height", keys: "enter" },
  Command { id: :remove, label: "Remove", keys: "delete" },
  Command { id: :remove, label: "Remove", keys: "backspace" },
]

// These work while the lawn itself has the focus. Each is a direction for the raindrop.
const on_the_lawn: List<Command<Point>> = [
  Command { id: Point { x: -1.0 }, label: "Left", keys: "left" },
  Command { id: Point { x: 1.0 }, label: "Right", keys: "right" },
  Command { id: Point { y: -1.0 }, label: "Up the plan", keys: "up" },
  Command { id: Point { y: 1.0 }, label: "Down the plan", keys: "down" },
]

var listener = shortcuts.Listener()

pub fn press_on_page(event: KeyEvent) {
  action = @listener.press(event, always) else return
  match action {
    :undo => editor.undo()
    :redo => editor.redo()
    :let_go if event.in_text_field => {}
    :let_go => if editor.is_changing { editor.cancel() } else { editor.select(none) }
  }
}

pub fn direction_of(event: KeyEvent) -> Point? { @listener.press(event, on_the_lawn) }

pub fn press_on_piece(event: KeyEvent, piece: Piece) {
  if event.key is "Enter" | " " { editor.select(piece) }
  if event.key == " " { return event.prevent_default() }

  // When a piece is removed, the next one takes over its element and the focus, but isn't selected.
  action = @listener.press(event, on_a_piece) else return
  if editor.grip is not none or editor.selected != piece { return }
  match action {
    :move(right, down) => {
      step = Point { x: F64(right), y: F64(down) } * F64(lawn.square_size)
      editor.change(
        pieces.moved(pitch.plan, piece, (piece.spot_in(pitch.plan).point() + step).snapped())
      )
    }
    :lift(steps) => if piece.height_in(pitch.plan) is some(height) {
      editor.change(pieces.raised_to(pitch.plan, piece, height + steps * pieces.height_step))
    }
    :turn => editor.change(pieces.turned(pitch.plan, piece))
    // Tab can't get there, since each piece on the way selects itself.
    :adjust => Window.focus_match(".inspector input", 0)
    :remove => editor.remove(piece)
  }
}

// Escape leads from the inspector back to its piece, unless there's a slide for it to cancel.
pub fn escape_inspector(event: KeyEvent) {
  piece = editor.selected else return
  if editor.is_changing and not event.in_text_field { return }
  event.stop_propagation()
  Window.focus(piece.id())
}
