// Stretch Tent Puddle Finder shows where rain will pool on a canopy, and where it will pour off.
import ./editor
import ./views/banner { Banner }
import ./views/board { Board }

view Page() {
  <main class="flow">
    <h1>"Stretch Tent Puddle Finder"</h1>
    <div class="row">
      <button disabled={not editor.can_undo} on.click={editor.undo()}>"Undo"</button>
      <button disabled={not editor.can_redo} on.click={editor.redo()}>"Redo"</button>
    </div>
    <Banner/>
    <Board/>
  </main>
}
