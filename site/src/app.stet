import ./keeper
import ./views/specimen { Specimen }

view Page() {
  <div class="page light">
    <h1>"Four Wings to Feather"</h1>
    <main class="board">
      <Specimen animal={keeper.selected.animal}/>
    </main>
  </div>
}
