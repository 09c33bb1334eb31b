import ./keeper
import ./views/perches { PerchList }
import ./views/specimen { Specimen }
import ./views/week { Almanac, FlightBar }
import ./views/woods { Woods }

view Page() {
  <div class="page light" on.keydown.escape={keeper.cancel_drag()}>
    <header class="masthead"><h1>"Four Wings to Feather"</h1><Almanac/></header>
    <main class="board">
      <section class="sheet forest" aria-label="Forest"><Woods/><FlightBar/></section>
      <section class="sheet desk" aria-label="Plans">
        <fieldset disabled={keeper.is_flying}><PerchList/></fieldset>
      </section>
      <Specimen animal={keeper.selected.animal}/>
    </main>
  </div>
}
