// Pairing two animals, and choosing which egg to hatch.
import ../keeper
import ../rules/animal { Animal, adult_age }
import ../rules/nest { Refusal, clutch_cost }
import ../selection
import ../shown
import ./outlook { Legend, YearAhead }
import ./specimen { Traits }

// The ids of the chosen parents. They're kept out here, since a view's vars go when its tab does.
var first_parent = 0
var second_parent = 1

// The choice starts over when an animal comes or goes, and in a new game, which has a new seed.
task start_pair_over {
  restart on shown.game.flock.map(member => member.id), shown.game.seed

  @first_parent = shown.game.flock[0].id
  @second_parent = shown.game.flock[1].id
}

pub view Nursery() {
  clutch = shown.game.clutch

  if clutch.first() is some(chick) {
    <p>
      "{chick.parents.join(" and ")} have three eggs. Choose the one that will be {chick.name}, and wild pairs will foster the others."
    </p>
    <div class="cards">
      for egg, future in clutch key egg { <Egg egg={egg} chick={future}/> }
    </div>
    <Legend air={:calm}>
      "The bars show a year of its glides as an adult, on feasts, with these perches and in calm air."
    </Legend>
  } else {
    <Pairing/>
  }
}

fn hatch(egg: Int) {
  selection.select(shown.game.clutch.get(egg)?.id else return)
  keeper.hatch(egg)
}

view Egg(egg: Int, chick: Animal) {
  <section class="choice" aria-label="Egg {egg + 1}">
    <header>
      <i class="egg" style.background-color="hsl({chick.genes.hue} 42% 72%)"></i>
      <button on.click={hatch(egg)}>"Hatch egg {egg + 1}"</button>
    </header>
    <Traits genes={chick.genes}/>
    // Its first molt may be most of a year away, so its first year could flatter it.
    <YearAhead id="egg-year-{egg}" animal={chick.grown_up(shown.game.week)} air={:calm}/>
  </section>
}

view Pairing() {
  live refusal = nest.refusal(shown.game, @first_parent, @second_parent)

  <p class="muted">
    "A chick takes each trait from one parent, give or take. Its molt order starts like one's, and goes on like the other's."
  </p>
  <div class="cards">
    <Parent label="First parent" id={edit @first_parent}/>
    <Parent label="Second parent" id={edit @second_parent}/>
    <div class="laying">
      <button disabled={@refusal is not none} on.click={keeper.lay(@first_parent, @second_parent)}>
        "Lay a clutch for {clutch_cost} food"
      </button>
      <p class="muted" role="status">
        if @refusal is some(refusal) {
          {explain(refusal)}
        } else {
          "Long feathers and a slow, even molt keep an animal in the air."
        }
      </p>
    </div>
  </div>
}

view Parent(label: Str, edit id: Int) {
  <div class="choice">
    <select aria-label={label} value={edit @id}>
      for member in shown.game.flock { <option value="{member.id}">{member.name}</option> }
    </select>
    if shown.game.member(@id) is some(parent) { <Traits genes={parent.genes}/> }
  </div>
}

fn explain(refusal: Refusal) -> Text {
  match refusal {
    :eggs_waiting => "There are eggs in the nest already."
    :roost_full => "The roost is full. Release an animal to make room."
    :too_soon(weeks) => "The nest will be ready again in {weeks.with_noun("week", "weeks")}."
    :no_pair => "Choose two different animals."
    :too_young(name) => "{name} can't breed until it's {adult_age} weeks old."
    :hungry(name) => "{name} went hungry last week, and won't nest."
    :too_little_food => "The larder has too little food."
  }
}
