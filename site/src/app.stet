// Stretch Tent Puddle Finder shows where rain will pool on a canopy, and where it will pour off.
import ./views/banner { Banner }
import ./views/board { Board }

view Page() {
  <main class="flow">
    <h1>"Stretch Tent Puddle Finder"</h1>
    <Banner/>
    <Board/>
  </main>
}
