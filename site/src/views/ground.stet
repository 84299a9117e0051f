// The bottom layer of the plan, which has the lawn, the fabric, the walls and the sheet's outline.
import ../drawing/paths
import ../drawing/relief
import ../pitch
import ../rules/fabric { Fabric }
import ../rules/hem
import ../rules/lawn
import ../van
import ../words

pub view Lawn() {
  <defs>
    <pattern id="mown" width="400" height="100" patternUnits="userSpaceOnUse">
      <rect class="grass" width="400" height="100"/>
      <rect class="mown" width="200" height="100"/>
      <path class="meter-lines" d="M0 0H400M0 0V100M100 0V100M200 0V100M300 0V100"/>
    </pattern>
  </defs>
  <rect fill="url(#mown)" width={lawn.width} height={lawn.depth}/>
  <g class="scale" transform="translate({lawn.width - 330} {lawn.depth - 36})">
    <path d="M0 -14V0H200V-14"/>
    <text x="216" y="2">"2 m"</text>
  </g>
}

pub view Canopy() {
  live outline = paths.ring(hem.outline(pitch.plan.rig).map(knot => knot.spot.point()))

  <clipPath id="inside-hem"><path d={@outline}/></clipPath>
  <clipPath id="outside-hem">
    <path clip-rule="evenodd" d="M0 0H{lawn.width}V{lawn.depth}H0Z{@outline}"/>
  </clipPath>
  if pitch.canopy is :pitched(fabric) {
    <path class="shadow" d={@outline} transform="translate(22 26)"/>
    <g clip-path="url(#inside-hem)"><Relief fabric={fabric}/></g>
    <path class="hem" d={@outline}/>
  } else {
    <path class="tangled" d={@outline}/>
  }
}

// A wall is a thick line with bars across it, so that it needs no color to tell it from the hem.
pub view Walls() {
  if pitch.plan.walls.is_empty() { return }

  knots = hem.outline(pitch.plan.rig)

  for edge in pitch.plan.walls {
    line = paths.line(hem.along_edge(knots, edge).map(at => knots[at].spot.point()))
    <g class="wall">
      <path class="wall-edging" d={line}/>
      <path class="wall-line" d={line}/>
      <path class="wall-bars" d={line}/>
    </g>
  }
}

// A sheet can be larger than the lawn, so it has a key that's always in view.
pub view SheetOutline() {
  sheet = van.misfit else return
  outline = paths.ring(van.pitch_size.corners_of(sheet))

  <g class="sheet-outline">
    <path class="edging" d={outline}/>
    <path class="dashes" d={outline}/>
  </g>
  <g class="sheet-key" transform="translate(30 {lawn.depth - 40})">
    <path class="edging" d="M0 0H90"/>
    <path class="dashes" d="M0 0H90"/>
    <text x="110" y="12">"Your sheet, {words.sheet(sheet)}"</text>
  </g>
}

view Relief(fabric: Fabric) {
  live slope = pitch.plan.slope
  live highlights = relief.highlights(fabric, @slope)
  live contours = relief.contour_lines(fabric, @slope)

  for i, highlight in @highlights key i {
    <path d={highlight.path} fill="hsl(40 45% {relief.lightness(highlight.light)}%)"/>
  }
  <path class="contours" d={@contours}/>
}
