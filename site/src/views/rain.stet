// What the verdict adds to the plan: low places, splashes, puddles, running water and drips.
import ../drawing/paths
import ../drawing/water
import ../pitch
import ../rules/survey { Puddle, Survey }
import ../rules/walls

// The lawn that the drips splash. One that falls from a wall only splashes outside the hem.
pub view Splashes(survey: Survey) {
  <g class="splashes">
    for i, drip in survey.drips key i {
      <circle
        cx={drip.spot.x}
        cy={drip.spot.y}
        r={pitch.plan.wind.reach}
        clip-path={
          if walls.is_walled(pitch.plan, drip.part) { some("url(#outside-hem)") } else { none }
        }
      />
    }
  </g>
}

pub view LowPlaces(survey: Survey) {
  live path = paths.rings(water.low_places(survey.fabric, pitch.plan.standing_height))

  <pattern
    id="hatching"
    width="24"
    height="24"
    patternUnits="userSpaceOnUse"
    patternTransform="rotate(45)"
  >
    <rect class="hatch-ground" width="24" height="24"/>
    <rect class="hatch" width="5" height="24"/>
  </pattern>
  <path class="low" d={@path} fill="url(#hatching)" clip-path="url(#inside-hem)"/>
}

pub view Puddles(survey: Survey) {
  for i, puddle in survey.puddles key i {
    <path
      class="puddle"
      d={paths.rings(water.shore_of(puddle, survey))}
      clip-path="url(#inside-hem)"
    />
  }
  for i, puddle in survey.puddles key i {
    <text class="puddle-name" x={puddle.deepest.x} y={puddle.deepest.y}>"Puddle {i + 1}"</text>
  }
}

pub view Streams(survey: Survey) {
  live path =
    paths.lines(water.sample_courses(survey).map(course => water.trace_of(course, survey)))

  <path class="streams" d={@path}/>
  <path class="droplets" d={@path}/>
}

pub view Drips(survey: Survey) {
  // A tie-down's handle hides the drips that are under it, so this rings one that pours.
  for i, tie in survey.fabric.rig.ties key i {
    cells = survey.counts.get(:outlet(:near_tie(i))) else continue
    <circle class="spout" cx={tie.spot.x} cy={tie.spot.y} r={48.0 + F64(cells).sqrt().round()}/>
  }
  for i, drip in survey.drips key i {
    <circle
      class="drip"
      class.overflow={drip.is_overflow}
      cx={drip.spot.x}
      cy={drip.spot.y}
      r={water.radius_of(drip)}
    />
  }
}
