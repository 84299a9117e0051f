// The plan of the lawn. It's drawn in layers, so that the moving water doesn't repaint the rest.
import ../pitch
import ../rules/lawn
import ./ground
import ./rain

pub view Board() {
  <div class="board">
    <svg viewBox="0 0 {lawn.width} {lawn.depth}" role="img" aria-label="The lawn from above">
      <ground.Lawn/>
      <ground.Canopy/>
      if pitch.verdict is some(verdict) {
        <rain.LowPlaces survey={verdict.survey}/>
        <rain.Splashes survey={verdict.survey}/>
        <rain.Puddles survey={verdict.survey}/>
      }
    </svg>
    <svg class="moving" viewBox="0 0 {lawn.width} {lawn.depth}" aria-hidden="true">
      if pitch.verdict is some(verdict) { <rain.Streams survey={verdict.survey}/> }
    </svg>
    <svg viewBox="0 0 {lawn.width} {lawn.depth}">
      if pitch.verdict is some(verdict) { <rain.Drips survey={verdict.survey}/> }
    </svg>
  </div>
}
