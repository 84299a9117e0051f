// The tent as it would look from the lawn. Dragging walks round it, or sets the height of a pole.
import icons { Icon }
import ../drawing/camera { Angle, Camera }
import ../editor
import ../keys
import ../pitch
import ../rules/pieces { Piece }
import ./cloth { Cloth }
import ./scenery
import ../rules/rig

const degrees_per_pixel = 0.4

var angle = Angle {}

// The pointer that's dragging the view round.
var walker: Int? = none

live lens = Camera(pitch.plan.rig, pitch.plan.slope, @angle)

pub view SideView() {
  <section class="panel side-view" aria-label="The tent from the side">
    <svg viewBox="0 0 {camera.width} {camera.height}" aria-hidden="true">
      <scenery.Ground camera={@lens}/>
      <scenery.Walls camera={@lens} is_near={false}/>
      <scenery.Tables camera={@lens}/>
      <scenery.Poles camera={@lens}/>
      <scenery.Walls camera={@lens} is_near={true}/>
      if pitch.verdict is some(verdict) {
        <scenery.FallingWater camera={@lens} survey={verdict.survey}/>
      }
    </svg>
    <Cloth camera={@lens}/>
    <svg
      id="tops"
      viewBox="0 0 {camera.width} {camera.height}"
      role="group"
      aria-label="The tops of the poles"
      on.pointerdown={press(event)}
      on.pointermove={drag(event)}
      on.pointerup={
        @walker = none
        editor.release(event)
      }
      on.pointercancel={
        @walker = none
        editor.lose_pointer(event)
      }
    >
      <scenery.WallOutlines camera={@lens}/>
      if pitch.verdict is some(verdict) {
        <scenery.WaterOnTop camera={@lens} survey={verdict.survey}/>
      }
      for i in 0..pitch.plan.rig.ties.size { <Top piece={:tie(i)} mark={rig.tie_letter(i)}/> }
      for i in 0..pitch.plan.rig.poles.size { <Top piece={:pole(i)} mark="{i + 1}"/> }
    </svg>
    <div class="caption">
      <span>"Drag a marker to raise it, or the lawn to turn"</span>
      <Walk label="Walk round to the left" icon={icons.rotate_cw} turn={-30.0}/>
      <Walk label="Walk round to the right" icon={icons.rotate_ccw} turn={30.0}/>
      <Walk label="Look from higher up" icon={icons.chevron_up} tilt={6.0}/>
      <Walk label="Look from lower down" icon={icons.chevron_down} tilt={-6.0}/>
    </div>
  </section>
}

view Walk(label: Str, icon: icons.Drawing, turn: F64 = 0.0, tilt: F64 = 0.0) {
  <button
    class="ghost icon small"
    aria-label={label}
    data-tip={label}
    on.click={@angle = @angle.moved_by(turn, tilt)}
  >
    <Icon name={icon}/>
  </button>
}

// The plan has a handle for the same piece in the tab order, so this one is left out of it.
view Top(piece: Piece, mark: Str) {
  if not piece.is_in(pitch.plan) { return }

  top = scenery.above(
    @lens,
    piece.spot_in(pitch.plan).point(),
    F64(piece.height_in(pitch.plan) else 0),
  )

  <g
    class="top"
    class.of-pole={piece is :pole(_)}
    role="button"
    tabindex="-1"
    aria-label="Top of {piece.name_in(pitch.plan)}"
    aria-pressed={editor.selected == piece}
    transform="translate({top.x.round()} {top.y.round()})"
    on.pointerdown={editor.select(piece)}
    on.pointermove={}
    on.keydown={keys.press_on_piece(event, piece)}
  >
    <circle class="touch" cy="-22" r="44"/>
    <rect
      class="body"
      x="-21"
      y="-48"
      width="42"
      height="42"
      rx={if piece is :pole(_) { 21 } else { 8 }}
    />
    <text y="-26">{mark}</text>
  </g>
}

fn press(event: PointerEvent) {
  if not event.target_is_self { return editor.grab(event) }
  if event.button == 0 { @walker = event.id }
}

fn drag(event: PointerEvent) {
  if @walker == event.id {
    @angle = @angle.moved_by(-event.dx * degrees_per_pixel, event.dy * degrees_per_pixel)
  } else if editor.grip_of(event) is some(grip)
      and grip.piece.height_in(grip.start) is some(start) {
    // On a phone this view moves as the panels above it change, so the pull is measured in the
    // window. The picture may shrink as a pole grows, so it's measured at the scale it began with.
    first_lens = Camera(grip.start.rig, grip.start.slope, @angle)
    rise = (grip.window_y - event.client_y) * (camera.width / event.width) / first_lens.rise
    editor.preview(
      pieces.raised_to(pitch.plan, grip.piece, pieces.nearest_height(F64(start) + rise))
    )
  }
}
