import ./keeper
import ./views/perches { PerchList }
import ./views/specimen { Specimen }
import ./views/woods { Woods }

view Page() {
  <div class="page light" on.keydown.escape={keeper.cancel_drag()}>
    <h1>"Four Wings to Feather"</h1>
    <main class="board">
      <section class="sheet forest" aria-label="Forest"><Woods/></section>
      <section class="sheet desk" aria-label="Plans"><PerchList/></section>
      <Specimen animal={keeper.selected.animal}/>
    </main>
  </div>
}
