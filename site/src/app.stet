// Stretch Tent Puddle Finder shows where rain will pool on a canopy, and where it will pour off.
import ./pitch
import ./rules/lawn
import ./views/ground

view Page() {
  <main class="flow">
    <h1>"Stretch Tent Puddle Finder"</h1>
    <p role="status">
      if pitch.verdict is none { "The fabric is settling" } else { "Settled" }
    </p>
    <svg viewBox="0 0 {lawn.width} {lawn.depth}" role="img" aria-label="The lawn from above">
      <ground.Lawn/>
      <ground.Canopy/>
    </svg>
  </main>
}
