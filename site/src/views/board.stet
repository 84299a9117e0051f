// The plan of the lawn. It's drawn in layers, so that the moving water doesn't repaint the rest.
import ../editor
import ../pitch
import ../rules/lawn
import ../rules/pieces
import ./ground
import ./handles { Handles }
import ./rain

pub view Board() {
  <div class="board">
    <svg viewBox="0 0 {lawn.width} {lawn.depth}" role="img" aria-label="The lawn from above">
      <ground.Lawn/>
      <ground.Canopy/>
      if pitch.verdict is some(verdict) {
        <rain.LowPlaces survey={verdict.survey}/>
        <rain.Splashes survey={verdict.survey}/>
        <rain.Puddles survey={verdict.survey}/>
      }
    </svg>
    <svg class="moving" viewBox="0 0 {lawn.width} {lawn.depth}" aria-hidden="true">
      if pitch.verdict is some(verdict) { <rain.Streams survey={verdict.survey}/> }
    </svg>
    <svg
      id="pieces"
      viewBox="0 0 {lawn.width} {lawn.depth}"
      role="group"
      aria-label="Tie-downs, poles and tables"
      on.pointerdown={editor.grab(event)}
      on.pointermove={drag(event)}
      on.pointerup={editor.release(event)}
      on.pointercancel={editor.lose_pointer(event)}
    >
      if pitch.verdict is some(verdict) { <rain.Drips survey={verdict.survey}/> }
      <Handles/>
    </svg>
  </div>
}

fn drag(event: PointerEvent) {
  grip = editor.grip_of(event) else return
  pull = grip.pull(event) * (F64(lawn.width) / event.width)
  spot = (grip.piece.spot_in(grip.start).point() + pull).snapped()
  if spot != grip.piece.spot_in(pitch.plan) {
    editor.preview(pieces.moved(pitch.plan, grip.piece, spot))
  }
}
