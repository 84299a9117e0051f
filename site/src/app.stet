// Stretch Tent Puddle Finder shows where rain will pool on a canopy, and where it will pour off.
import widgets/toasts
import widgets/tooltips
import ./keys
import ./views/banner { Banner }
import ./views/board { Board }
import ./views/conditions { Conditions }
import ./views/inspector { Inspector }
import ./views/lists { Lists }
import ./views/masthead { Masthead }
import ./views/side_view { SideView }
import ./views/toolbar { Toolbar }

view Page() {
  <div class="page" on.keydown={keys.press_on_page(event)}>
    <Masthead/>
    <main>
      <div class="workbench">
        <section class="panel" aria-label="Plan of the lawn">
          <Toolbar/>
          <Board/>
          <Banner/>
        </section>
        <div class="aside">
          <SideView/>
          <Inspector/>
          <Conditions/>
        </div>
      </div>
      <Lists/>
    </main>
    <toasts.ToastList/>
    <tooltips.Tooltips/>
  </div>
}
