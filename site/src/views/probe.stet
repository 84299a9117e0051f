// Follows one raindrop from wherever the pointer is.
import ../drawing/paths
import ../drawing/water
import ../editor
import ../pitch
import ../rules/lawn { Point }
import ../words
import ./layers { Legend }

var pointer: Point? = none

live cell = if editor.grip is none and @pointer is some(point) {
  pitch.verdict?.survey.fabric.mesh.cell_over(point)
} else {
  none
}

pub fn follow(event: PointerEvent) {
  @pointer = Point { x: event.x, y: event.y } * (F64(lawn.width) / event.width)
}

// A finger leaves as soon as it's lifted, so the place that it tapped stays marked.
pub fn leave(event: PointerEvent) {
  if not event.touch { @pointer = none }
}

pub view Raindrop() {
  survey = pitch.verdict?.survey else return
  start = @cell else return
  trace = water.trace_of(survey.drainage.course_from(start), survey)

  <g class="raindrop">
    <path class="halo" d={paths.line(trace)}/>
    <path class="course" d={paths.line(trace)}/>
    <circle cx={trace[0].x} cy={trace[0].y} r="12"/>
  </g>
}

// The key gives way to a reading while the pointer is over the fabric.
pub view Readout() {
  <div class="readout">
    if pitch.verdict is some(verdict) and @cell is some(start) {
      survey = verdict.survey
      <p>
        <b>"{words.headroom(survey.fabric.heights[start])} of headroom."</b>
        " Rain that lands here runs {words.fate(survey.fates[start], pitch.plan.rig)}."
      </p>
    } else {
      <Legend/>
    }
  </div>
}
