import widgets/dialog
import widgets/tooltips
import ./keeper
import ./views/desk { Desk }
import ./views/specimen { Specimen }
import ./views/week { Almanac, FlightBar }
import ./views/woods { Woods }

view Page() {
  <div class="page light" on.keydown.escape={keeper.cancel_drag()}>
    <header class="masthead"><h1>"Four Wings to Feather"</h1><Almanac/></header>
    <main class="board">
      <section class="sheet forest" aria-label="Forest"><Woods/><FlightBar/></section>
      <Desk/>
      <Specimen key={keeper.selected.animal.id} animal={keeper.selected.animal}/>
    </main>
    <dialog.ConfirmDialog/>
    <tooltips.Tooltips/>
  </div>
}
