// How to play, and how to start again.
import icons { Icon }
import widgets/dialog
import ../keeper
import ../selection

pub view GameButtons() {
  var shows_guide = false

  <div class="row">
    <button class="ghost" on.click={@shows_guide = true}>
      <Icon name={icons.book_open}/>"How to play"
    </button>
    <button class="ghost" on.click={ask_to_start_over()}>"New game"</button>
  </div>
  if @shows_guide { <Guide on.close={@shows_guide = false}/> }
}

action ask_to_start_over() {
  skip if running

  if await dialog.confirm(
    "Start a new game?",
    detail: "This flock will be gone for good.",
    accept: "Start over",
    is_destructive: true,
  ) {
    keeper.start_over()
    selection.reset()
  }
}

view Guide(on.close) {
  <dialog.Dialog class="guide" aria-label="How to play" on.close={on.close()}>
    <h2 tabindex="-1" autofocus>"Keeping microraptors"</h2>
    <p>
      "They have flight feathers on their arms and their legs. Your aim is to hatch four that stay off the ground for a whole year, which is 24 weeks here."
    </p>
    <p>
      <b>"Perches. "</b>
      "Each week the flock goes round the lake, from the roost to each of your three perches and home. Click a trunk to hang one, and drag it to move it. A higher perch gathers more food, and each tree has its season."
    </p>
    <p>
      <b>"Gliding. "</b>
      "An animal climbs until it thinks that it can reach the next perch, and leaps. If even the treetop looks too low, it climbs down and crosses the ground, which costs food. A bold one lands low, and may crash in the ferns."
    </p>
    <p>
      <b>"Wind. "</b>
      "Year 1 is calm. After that, each season has two weeks of wind: breezes in Year 2, and gales from Year 3 on. An east wind is against the flock on the way out to the Redwood, and behind it on the way home. A west wind is the reverse. A gap counts as longer in a headwind and shorter in a tailwind, by a quarter in a breeze and by half in a gale. The next spell is beside the date and marked under the bars, so move the perches to meet it."
    </p>
    <p>
      <b>"Molting. "</b>
      "Once a year, all 24 feathers fall in an inherited order. The gaps cost lift, and lopsided gaps cost balance too. Lower the perches before the bars turn red. To replace feathers early, press “Molt now” in the close-up, which costs 6 food and works between molts. The yearly molt still comes, unless yours is under way in that week."
    </p>
    <p>
      <b>"Meals. "</b>
      "A feather grows for three weeks. Feasts make it long, and one lean week leaves it pale and weak until the next molt. Lean meals do no harm to grown feathers."
    </p>
    <p>
      <b>"Breeding. "</b>
      "The nest takes a clutch every six weeks. A chick grows all its feathers in its first three weeks, so fill the larder first."
    </p>
    <button class="primary" on.click={on.close()}>"Back to the forest"</button>
  </dialog.Dialog>
}
