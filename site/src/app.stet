// Stretch Tent Puddle Finder shows where rain will pool on a canopy, and where it will pour off.
import widgets/tooltips
import ./keys
import ./views/banner { Banner }
import ./views/board { Board }
import ./views/inspector { Inspector }
import ./views/masthead { Masthead }

view Page() {
  <div class="page" on.keydown={keys.press_on_page(event)}>
    <Masthead/>
    <main>
      <Banner/>
      <div class="workbench">
        <section class="panel" aria-label="Plan of the lawn"><Board/></section>
        <div class="aside">
          <Inspector/>
        </div>
      </div>
    </main>
    <tooltips.Tooltips/>
  </div>
}
