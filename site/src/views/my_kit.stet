// The dialog where a person says what they own.
import fields
import icons { Icon }
import extra/data_table { column }
import widgets/dialog
import ../rules/kit { PoleRow, Sheet }
import ../van
import ../words

pub view MyKit(on.close) {
  fn close() {
    van.stop_changing_row()
    on.close()
  }

  <dialog.Dialog class="my-kit" aria-label="My kit" on.close={close()}>
    <h2>"My kit"</h2>
    <p>"Each pitch is checked against what you own. This browser keeps it, apart from the plan."</p>
    <section>
      <h3>"Sheet"</h3>
      <SheetInKit/>
    </section>
    <section>
      <h3>"Poles"</h3>
      <Rows/>
      <RowForm key={van.row_to_change}/>
    </section>
    <footer><button on.click={close()}>"Close"</button></footer>
  </dialog.Dialog>
}

view SheetInKit() {
  var one_side = in_field(van.sheet?.longer)
  var other_side = in_field(van.sheet?.shorter)
  var refusal = ""

  fn save() {
    @refusal = ""
    van.set_sheet(kit.read_sheet(@one_side, @other_side)) catch why { @refusal = why.reason }
  }

  fn remove() {
    (@one_side, @other_side, @refusal) = ("", "", "")
    van.set_sheet(none)
    Window.focus_match(".sheet-form input", 0)
  }

  <p class="kept-sheet" role="status">
    if van.sheet is some(sheet) { "Your sheet is {words.sheet(sheet)}." } else { {words.no_sheet} }
  </p>
  <form class="sheet-form" on.submit={save()}>
    <p class="danger" role="alert">{@refusal}</p>
    <label>"One side (m)" <input inputmode="decimal" value={edit @one_side}/></label>
    <label>"Other side (m)" <input inputmode="decimal" value={edit @other_side}/></label>
    <button>"Save the sheet"</button>
    if van.sheet is not none {
      <button type="button" class="ghost" on.click={remove()}>"Remove the sheet"</button>
    }
  </form>
}

data Line { number: Size, heights: Text, count: Int }
Line is fields.Fields

// This is longer than the pause in a double tap or click, and well short of a second.
const double_press_ms = 750.0

view Rows() {
  var removed_at: F64? = none
  live columns = [
    column("number", "Row", sortable: false),
    column("heights", "Height", sortable: false),
    column("count", "Count", sortable: false, numeric: true),
    data_table.actions_column("Change or remove", width: 80),
  ]
  live lines = List.filled_by(van.rows.size, i => {
    Line { number: i + 1, heights: words.heights(van.rows[i]), count: van.rows[i].count }
  })

  live table = data_table.table(@lines, line => "{line.number}", @columns)

  // The next row slides under the finger, where the rest of a double press would remove it too.
  fn remove(index: Size, pressed_at: F64) {
    focus_row_form()
    if @removed_at is some(last) and pressed_at - last < double_press_ms { return }
    @removed_at = pressed_at
    van.remove_row(index)
  }

  <data_table.Table
    table={@table}
    label="Poles that you own"
    empty="With no rows, poles aren't checked."
    cards={false}
  >
    view cell(line, field) {
      if field == "actions" {
        <RowButtons number={line.number} on.remove={remove(line.number - 1, value.time_stamp)}/>
      } else {
        "{@table.cell_text(line, field)}"
      }
    }
  </data_table.Table>
}

// Both take the focus to the form, since a button that's removed would lose it.
view RowButtons(number: Size, on.remove: PointerEvent) {
  <button
    class="ghost icon small"
    aria-label="Change row {number}"
    on.click={
      van.start_changing_row(number - 1)
      focus_row_form()
    }
  >
    <Icon name={icons.pencil}/>
  </button>
  <button class="ghost icon small" aria-label="Remove row {number}" on.click={on.remove(event)}>
    <Icon name={icons.trash_2}/>
  </button>
}

// It adds a row, or changes the one that was chosen. A refusal goes above the fields, since what's
// below them may be off a phone's screen.
view RowForm() {
  live row = if van.row_to_change is some(index) { van.rows.get(index) } else { none }

  var shortest = in_field(@row?.shortest)
  var longest = in_field(@row?.longest)
  var count = if @row is some(row) { "{row.count}" } else { "" }
  var refusal = ""

  fn save() {
    van.save_row(kit.read_row(@shortest, @longest, @count)) catch why {
      @refusal = why.reason
      return
    }

    (@shortest, @longest, @count, @refusal) = ("", "", "", "")
    focus_row_form()
  }

  fn cancel() {
    van.stop_changing_row()
    focus_row_form()
  }

  <form class="row-form" on.submit={save()}>
    <p class="danger" role="alert">{@refusal}</p>
    <label>"Shortest (m)" <input inputmode="decimal" value={edit @shortest}/></label>
    <label>"Longest (m)" <input inputmode="decimal" value={edit @longest}/></label>
    <label>"Count" <input inputmode="numeric" value={edit @count}/></label>
    if van.row_to_change is some(index) {
      <button>"Save row {index + 1}"</button>
      <button type="button" class="ghost" on.click={cancel()}>"Cancel"</button>
    } else {
      <button>"Add a row"</button>
    }
    <p class="muted">"For poles that don't adjust, give the same height twice."</p>
  </form>
}

fn focus_row_form() { Window.focus_match(".row-form input", 0) }

fn in_field(cm: Int?) -> Text { cm.map(length => words.in_meters(length)) else "" }
