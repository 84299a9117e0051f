// The three ways to color the canopy, and what their colors mean.
import ../drawing/catchments
import ../drawing/contours { Field }
import ../drawing/paths
import ../pitch
import ../rules/survey { Survey }
import ../words

pub table Layer | label: Str {
  rain          | "Rain"
  headroom      | "Headroom"
  catchments    | "Catchments"
}

// Each band is from its own height up to the next one's.
table Band | from: Int | label: Str  | color: Literal {
  crawl    | 0         | "Under 1.5" | "#e39a62"
  stoop    | 150       | "1.5"       | "#f5d29a"
  stand    | 200       | "2"         | "#e4efc6"
  reach    | 250       | "2.5"       | "#b2dcb4"
  airy     | 300       | "3"         | "#79c2ae"
  lofty    | 400       | "4 m up"    | "#4a9fa3"
}

// A patch that's smaller than this has no room for its count.
const fewest_cells_to_label = 30

pub var shown = Layer.rain

pub view Switch() {
  <div class="segmented" role="group" aria-label="Show">
    for layer in Layer.all {
      <button class="small" aria-pressed={@shown == layer} on.click={@shown = layer}>
        {layer.label}
      </button>
    }
  </div>
}

pub view Headroom(survey: Survey) {
  live field = Field(survey.fabric.mesh, survey.fabric.heights)

  <g class="bands" clip-path="url(#inside-hem)">
    for band in Band.all {
      <path class="band" fill={band.color} d={paths.rings(@field.loops_above(F64(band.from)))}/>
    }
  </g>
}

pub view Catchments(survey: Survey) {
  live patches = catchments.patches_of(survey)

  for i, patch in @patches key i {
    <path
      class="patch"
      d={patch.path}
      fill="hsl({patch.hue} 58% 60%)"
      clip-path="url(#inside-hem)"
    />
  }
  for i, patch in @patches key i {
    if patch.cells >= fewest_cells_to_label {
      <text class="count" x={patch.label_at.x} y={patch.label_at.y}>
        {patch.cells.with_commas()}
      </text>
    }
  }
}

pub view Legend() {
  <ul class="legend" aria-label="Key">
    match @shown {
      :rain => {
        <li><i class="key-drip"></i>"Drip"</li>
        <li><i class="key-overflow"></i>"Overflow"</li>
        <li><i class="key-splash"></i>"Splash"</li>
        <li><i class="key-puddle"></i>"Puddle"</li>
      }
      :headroom => for band in Band.all {
        <li><i style.background-color={band.color}></i>{band.label}</li>
      }
      :catchments => <li>"Each patch drains to one place, and its number counts its cells."</li>
    }
    if @shown != :catchments {
      <li><i class="key-low"></i>"Lower than {words.meters(pitch.plan.standing_height)}"</li>
    }
    if not pitch.plan.walls.is_empty() { <li><i class="key-wall"></i>"Wall"</li> }
  </ul>
}
