// The page: the map, and the panels around it.
import widgets/dialog
import widgets/tooltips
import ./page/board { Board }
import ./page/fleet { Fleet }
import ./page/keys
import ./page/map_view
import ./page/status { Status }
import ./page/world

view Page() {
  <main class="dark" on.keydown={keys.press(event)}>
    <map_view.Map/>
    <Board/>
    <aside>
      <h1>"Whichever Bus Comes First"</h1>
      if world.latest is some(report) {
        <Status report={report}/>
        <Fleet report={report}/>
      }
    </aside>
    <dialog.ConfirmDialog/>
    <tooltips.Tooltips/>
  </main>
}
