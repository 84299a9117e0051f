// The tie-downs, poles and tables on the plan, which can be picked up and dragged.
import ../editor
import ../keys
import ../pitch
import ../rules/furniture { Table }
import ../rules/lawn
import ../rules/pieces { Piece }
import ../rules/rig { Pole, Tie }
import ../van
import ../words

// How far a support's height reaches above or below it on a phone, where it's drawn largest.
const label_room = 150

pub view Handles() {
  for i, table in pitch.plan.tables key i { <TableHandle index={i} table={table}/> }
  for i, tie in pitch.plan.rig.ties key i { <TieHandle index={i} tie={tie}/> }
  for i, pole in pitch.plan.rig.poles key i { <PoleHandle index={i} pole={pole}/> }
}

// The moves bubble up to the board, which knows the drawing's scale.
view Handle(piece: Piece, children: view(), ...g) {
  if not piece.is_in(pitch.plan) { return }
  spot = piece.spot_in(pitch.plan)
  <g
    id={piece.id()}
    class="handle"
    role="button"
    tabindex="0"
    aria-label={piece.name_in(pitch.plan)}
    aria-description={if van.without_poles.has(piece) { some("No pole") } else { none }}
    aria-pressed={editor.selected == piece}
    transform="translate({spot.x} {spot.y})"
    style.--left="{-spot.x}px"
    style.--right="{lawn.width - spot.x}px"
    style.--top="{-spot.y}px"
    style.--bottom="{lawn.depth - spot.y}px"
    on.focus={editor.select(piece)}
    on.pointerdown={editor.select(piece)}
    on.pointermove={}
    on.keydown={keys.press_on_piece(event, piece)}
    ...
  >
    children()
  </g>
}

view TieHandle(index: Size, tie: Tie) {
  <Handle piece={:tie(index)} class="tie">
    <circle class="touch" r="70"/>
    <rect class="body" x="-30" y="-30" width="60" height="60" rx="12"/>
    <text class="mark">{rig.tie_letter(index)}</text>
    <NoPoleSign piece={:tie(index)}/>
    <Height height={tie.height} is_above={is_label_above(tie.spot.y)}/>
  </Handle>
}

view PoleHandle(index: Size, pole: Pole) {
  live is_idle =
    pitch.verdict is some(verdict) and verdict.survey.fabric.contact_of(pole) != :holds_fabric

  <Handle piece={:pole(index)} class="pole" class.idle={@is_idle}>
    <circle class="touch" r="70"/>
    <circle class="body" r="34"/>
    <text class="mark">"{index + 1}"</text>
    <NoPoleSign piece={:pole(index)}/>
    <Height height={pole.height} is_above={pole.spot.y > lawn.depth - label_room}/>
  </Handle>
}

// It's beside the marker, on the side that's toward the middle, so that it's never cut off.
view NoPoleSign(piece: Piece) {
  if not van.without_poles.has(piece) or not piece.is_in(pitch.plan) { return }

  side = if piece.spot_in(pitch.plan).x < lawn.width / 2 { 1 } else { -1 }

  <g class="no-pole">
    <rect x={side * 112 - 72} y="-23" width="144" height="46" rx="10"/>
    <text x={side * 112}>"No pole"</text>
  </g>
}

// A tie-down's label goes on the side that's away from the tent, if it fits there.
fn is_label_above(y: Int) -> Bool {
  label_room <= y < lawn.depth / 2 or y > lawn.depth - label_room
}

view Height(height: Int, is_above: Bool) {
  <text class="height" y={if is_above { -62 } else { 66 }}>
    {words.meters(height)}
  </text>
}

view TableHandle(index: Size, table: Table) {
  live status = pitch.verdict?.threats.get(index)?.status()
  live is_upright = table.half_depth() > table.half_width()

  <Handle
    piece={:table(index)}
    class="furniture"
    class.flagged={@status == :threatened}
    class.no-room={@status == :no_room}
    class.dry={@status == :dry}
  >
    <rect
      class="body"
      x={-table.half_width()}
      y={-table.half_depth()}
      width={2 * table.half_width()}
      height={2 * table.half_depth()}
      rx={if table.kind.is_round { table.half_width() } else { 10 }}
    />
    <text class="name" transform="rotate({if @is_upright { -90 } else { 0 }})">{table.name}</text>
    if @status is some(:threatened | :no_room) {
      <g class="alarm" transform="translate({table.half_width() - 12} {12 - table.half_depth()})">
        if @status == :threatened {
          <circle r="24"/>
          <text>"!"</text>
        } else {
          <path d="M0 -32L32 0L0 32L-32 0Z"/>
          <text>"×"</text>
        }
      </g>
    }
  </Handle>
}
