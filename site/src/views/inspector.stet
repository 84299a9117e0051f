// The controls for whichever piece is selected.
import icons { Icon }
import unicode
import ../editor
import ../keys
import ../pitch
import ../rules/furniture { Name, Table }
import ../rules/pieces { Piece }
import ../rules/rig
import ../rules/walls
import ../words
import ./slider { Slider }

pub view Inspector() {
  <section
    class="panel inspector"
    aria-label="Selected piece"
    tabindex="-1"
    on.keydown.escape={keys.escape_inspector(event)}
  >
    if editor.selected is some(piece) {
      <Details key="{piece}" piece={piece}/>
    } else {
      <h2>"Pick something up"</h2>
      <p class="muted">
        "Drag a lettered tie-down, a numbered pole or a table across the lawn. "
        "Select one to set its height or its name here."
      </p>
      <p class="muted">
        "The rain follows as you go. Point at the fabric to see where a drop ends up."
      </p>
    }
  </section>
}

view Details(piece: Piece) {
  if not piece.is_in(pitch.plan) { return }
  <header>
    <h2>{piece.name_in(pitch.plan)}</h2>
    <span class="muted">{words.position(piece.spot_in(pitch.plan))}</span>
    <button
      class="ghost small"
      disabled={not piece.can_leave(pitch.plan)}
      on.click={editor.remove(piece)}
    >
      <Icon name={icons.trash_2}/>"Remove"
    </button>
  </header>
  match piece {
    :tie(index) => {
      <HeightSlider piece={piece} least={0} most={rig.highest_tie}/>
      <div class="tie-controls">
        <p class="note">{words.tie_role(pitch.plan.rig.ties[index])}</p>
        <WallBox edge={index}/>
      </div>
    }
    :pole(index) => {
      <HeightSlider piece={piece} least={rig.shortest_pole} most={rig.tallest_pole}/>
      <p class="note">{words.pole_role(pitch.plan.rig.poles[index], pitch.verdict)}</p>
    }
    :table(index) => <TableDetails index={index} table={pitch.plan.tables[index]}/>
  }
}

view HeightSlider(piece: Piece, least: Int, most: Int) {
  if not piece.is_in(pitch.plan) { return }

  height = piece.height_in(pitch.plan) else return

  <Slider
    label="Height"
    least={least}
    most={most}
    step={pieces.height_step}
    amount={height}
    reading={words.meters(height)}
    on.slide={editor.preview(pieces.raised_to(pitch.plan, piece, value))}
  />
}

view WallBox(edge: Size) {
  <label>
    <input
      type="checkbox"
      checked={pitch.plan.walls.has(edge)}
      on.change={editor.change(walls.with_wall(pitch.plan, edge, checked))}
    />
    "Wall to {rig.tie_letter(pitch.plan.rig.tie_after(edge))}"
  </label>
}

view TableDetails(index: Size, table: Table) {
  <div class="table-controls">
    <NameField index={index} name={table.name}/>
    if not table.kind.is_round {
      <button on.click={editor.change(pieces.turned(pitch.plan, :table(index)))}>
        <Icon name={icons.rotate_cw}/>"Turn"
      </button>
    }
  </div>
  <p class="note">
    if pitch.verdict is some(verdict) and verdict.threats.get(index) is some(threats) {
      {words.threats(threats, pitch.plan).join(" ")}
    } else {
      {words.no_verdict}
    }
  </p>
}

view NameField(index: Size, name: Str) {
  // Unlike a name, what's being typed may be blank or end in a space.
  var typed: Text? = none

  fn leave() {
    @typed = none
    editor.leave_field()
  }

  <input
    aria-label="Name"
    maxlength={furniture.longest_name}
    value={@typed else name}
    on.input={
      @typed = value
      rename(index, value)
    }
    on.change={leave()}
    on.blur={leave()}
  />
}

// While the field is blank, the table has its old name.
fn rename(index: Size, typed: Str) {
  name = Name.of(unicode.trim(typed)) else return editor.cancel()
  var plan = copy pitch.plan
  plan.tables[index].name = name
  editor.type_in(plan)
}
