// The plan of the lawn. It's drawn in layers, so that the moving water doesn't repaint the rest.
import ../editor
import ../pitch
import ../rules/lawn
import ../rules/pieces
import ../rules/survey { Survey }
import ./ground
import ./handles { Handles }
import ./layers
import ./probe
import ./rain

pub view Board() {
  <div class="board">
    <svg
      viewBox="0 0 {lawn.width} {lawn.depth}"
      role="application"
      tabindex="0"
      aria-label="The lawn from above, where the arrow keys move a raindrop"
      on.focus={probe.start_in_middle()}
      on.keydown={probe.step(event)}
      on.blur={probe.put_away()}
    >
      <ground.Lawn/>
      <ground.Canopy/>
      if pitch.verdict is some(verdict) { <Overlay survey={verdict.survey}/> }
      <ground.Walls/>
      <ground.SheetOutline/>
      <probe.Sight/>
    </svg>
    <svg class="moving" viewBox="0 0 {lawn.width} {lawn.depth}" aria-hidden="true">
      if layers.shown == :rain and pitch.verdict is some(verdict) {
        <rain.Streams survey={verdict.survey}/>
      }
    </svg>
    <svg
      id="pieces"
      viewBox="0 0 {lawn.width} {lawn.depth}"
      role="group"
      aria-label="Tie-downs, poles and tables"
      on.pointerdown={
        probe.follow(event)
        editor.grab(event)
      }
      on.pointermove={
        probe.follow(event)
        drag(event)
      }
      on.pointerleave={probe.leave(event)}
      on.pointerup={editor.release(event)}
      on.pointercancel={editor.lose_pointer(event)}
    >
      if pitch.verdict is some(verdict) { <rain.Drips survey={verdict.survey}/> }
      <probe.Raindrop/>
      <Handles/>
    </svg>
  </div>
  <probe.Readout/>
}

view Overlay(survey: Survey) {
  match layers.shown {
    :rain => {
      <rain.LowPlaces survey={survey}/>
      <rain.Splashes survey={survey}/>
      <rain.Puddles survey={survey}/>
    }
    :headroom => {
      <layers.Headroom survey={survey}/>
      <rain.LowPlaces survey={survey}/>
    }
    :catchments => <g><layers.Catchments survey={survey}/></g>
  }
}

fn drag(event: PointerEvent) {
  grip = editor.grip_of(event) else return
  pull = grip.pull(event) * (F64(lawn.width) / event.width)
  spot = (grip.piece.spot_in(grip.start).point() + pull).snapped()
  if spot != grip.piece.spot_in(pitch.plan) {
    editor.preview(pieces.moved(pitch.plan, grip.piece, spot))
  }
}
