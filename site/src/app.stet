import ./keeper
import ./views/specimen { Specimen }
import ./views/woods { Woods }

view Page() {
  <div class="page light">
    <h1>"Four Wings to Feather"</h1>
    <main class="board">
      <section class="sheet" aria-label="Forest"><Woods/></section>
      <Specimen animal={keeper.selected.animal}/>
    </main>
  </div>
}
