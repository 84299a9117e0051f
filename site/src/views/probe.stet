// Follows one raindrop from wherever the pointer is, or the arrow keys have put it.
import ../drawing/paths
import ../drawing/water
import ../editor
import ../keys
import ../pitch
import ../rules/lawn { Point }
import ../words
import ./layers { Legend }

const middle = lawn.square_center(lawn.columns / 2, lawn.rows / 2)

var pointer: Point? = none

live cell = if editor.grip is none and @pointer is some(point) {
  pitch.verdict?.survey.fabric.mesh.cell_over(point)
} else {
  none
}

pub fn follow(event: PointerEvent) {
  @pointer = Point { x: event.x, y: event.y } * (F64(lawn.width) / event.width)
}

// A finger leaves as soon as it's lifted, so the place that it tapped stays marked.
pub fn leave(event: PointerEvent) {
  if not event.touch { @pointer = none }
}

pub fn start_in_middle() { @pointer = middle }

pub fn put_away() { @pointer = none }

pub fn step(event: KeyEvent) {
  direction = keys.direction_of(event) else return
  square = (@pointer else middle) / F64(lawn.square_size) + direction
  @pointer = lawn.square_center(
    square.x.floor().to_int_clamped(0, lawn.columns - 1),
    square.y.floor().to_int_clamped(0, lawn.rows - 1),
  )
}

// This shows where the keys have got to, even where there's no fabric for a drop to land on.
pub view Sight() {
  if @pointer is some(point) { <circle class="sight" cx={point.x} cy={point.y} r="28"/> }
}

pub view Raindrop() {
  survey = pitch.verdict?.survey else return
  start = @cell else return
  trace = water.trace_of(survey.drainage.course_from(start), survey)

  <g class="raindrop">
    <path class="halo" d={paths.line(trace)}/>
    <path class="course" d={paths.line(trace)}/>
    <circle cx={trace[0].x} cy={trace[0].y} r="12"/>
  </g>
}

// The key gives way to a reading while the pointer is over the fabric.
pub view Readout() {
  <div class="readout">
    if pitch.verdict is some(verdict) and @cell is some(start) {
      survey = verdict.survey
      <p>
        <b>"{words.headroom(survey.fabric.heights[start])} of headroom."</b>
        " Rain that lands here runs {words.fate(survey.fates[start], pitch.plan.rig)}."
      </p>
    } else {
      <Legend/>
    }
  </div>
}
