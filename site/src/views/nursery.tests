import test_tabs { BrowserTab, css }
import ../playing {
  click_trunk, fly_weeks, larder, larder_line, open_game, save_elsewhere, saved_game, serve,
}
import ../rules/game { Game }
import ../samples { add_chick, easy_round }

with test_tabs

test "a pair lays, and the chosen egg hatches and fledges" {
  set_time_limit(120s)
  tab = open_game(easy_round(10))
  tab.click("Nest")
  tab.type("Second parent", "Soot")
  expect tab.is_disabled("Lay a clutch for 12 food")
    and tab.is_visible("Choose two different animals.")
  tab.type("Second parent", "Fern")
  tab.click("Lay a clutch for 12 food")
  expect tab.is_visible("Larder 12 of 40")

  traits = tab.texts(css("[aria-label='Egg 2'] dd"))

  // A molt lasts two weeks longer than it takes to shed 24 feathers.
  pace = traits[1][..1].to_int() else panic("the molt's pace comes first")
  expect tab.count(css("[aria-label='Egg 2'] .growing")) == min(24, 24 / pace + 2)

  tab.reload()
  tab.click("Nest")
  tab.click("Hatch egg 2")
  expect tab.texts(css(".specimen .traits dd")) == traits
  expect tab.is_visible("Chick of Soot and Fern, 0 weeks old")
  expect tab.is_visible("The nest will be ready again in 6 weeks.")
  expect tab.count(css(".molt .gap")) == 24

  tab.click("Flock")
  fly_weeks(tab, 2)
  expect tab.is_visible("In the nest") and tab.count(css(".molt .growing")) == 24
  fly_weeks(tab, 1)
  expect not tab.is_visible("In the nest")
}

test "an animal that went hungry won't nest, and another can take its place" {
  set_time_limit(120s)
  tab = open_game(Game(1))
  click_trunk(tab, :larch, 10)
  serve(tab, "Soot", :lean)
  expect tab.texts(css(".name small"))[0] == "Glides, but lands low, hungry"
  fly_weeks(tab, 1)
  expect larder(tab) == "Larder 32 of 40" and larder_line(tab) == "+20 gathered, −12 eaten, 40 left"

  tab.click("Nest")
  expect tab.is_visible("Soot went hungry last week, and won't nest.")
  expect tab.is_disabled("Lay a clutch for 12 food")
  tab.type("First parent", "Fern")
  expect tab.is_enabled("Lay a clutch for 12 food")
}

fn choose(tab: BrowserTab, one: Str, other: Str) {
  tab.click("Nest")
  tab.type("First parent", one)
  tab.type("Second parent", other)
}

// The ids of the parents that the Nest tab shows. Soot's is 0, Plum's 1 and Fern's 2.
fn shown_pair(tab: BrowserTab) -> (Text, Text) {
  tab.click("Nest")
  (tab.value("First parent"), tab.value("Second parent"))
}

test "the pair that was chosen lays, after a look at another tab" {
  tab = open_game(Game(1))
  choose(tab, "Soot", "Fern")
  tab.click("Flock")
  expect shown_pair(tab) == ("0", "2")
  tab.click("Lay a clutch for 12 food")
  expect tab.is_visible("Larder 12 of 40")
    and tab.has_text(css(".desk"), "Soot and Fern have three eggs.")
}

test "the pair lasts through a week, and starts over when an animal goes" {
  set_time_limit(120s)
  tab = open_game(Game(1))
  choose(tab, "Soot", "Fern")
  tab.click("Flock")
  fly_weeks(tab, 1)
  expect shown_pair(tab) == ("0", "2")

  tab.click("Flock")
  tab.click("Look at Fern")
  tab.click("Release Fern")
  tab.click("Release")
  expect shown_pair(tab) == ("0", "1")
}

type Step =
  | look_around
  | fly
  | plan_meal
  | molt
  | move_perch
  | release
  | hatch_and_release
  | new_game
  | new_game_elsewhere

// Each step is taken away from the Nest tab. Returns whether the pair should start over.
fn take_step(tab: BrowserTab, step: Step) -> Bool {
  tab.click("Flock")
  match step {
    :look_around => for topic in ["Goals", "Nest", "Perches"] { tab.click(topic) }
    :fly => fly_weeks(tab, 3)
    :plan_meal => serve(tab, "Plum", :feast)
    :molt => for button in ["Molt now", "Molt"] { tab.click(button) }
    :move_perch => for button in ["Perches", "Take down the Larch perch"] { tab.click(button) }
    :release => for button in ["Release Soot", "Release"] { tab.click(button) }
    // This and the new games leave a flock with the same ids as before.
    :hatch_and_release => {
      var game = saved_game(tab)
      add_chick(edit game, 0, 1)
      save_elsewhere(tab, game)
      for button in ["Look at Pip", "Release Pip", "Release"] { tab.click(button) }
    }
    :new_game => for button in ["New game", "Start over"] { tab.click(button) }
    :new_game_elsewhere => save_elsewhere(tab, Game(2))
  }

  step is :release | :hatch_and_release | :new_game | :new_game_elsewhere
}

test "a clutch is from the pair last chosen, until an animal comes or goes or a new game starts" {
  set_time_limit(180s)
  step = Step.all[each(0..Step.all.size)]
  tab = open_game(Game { ..easy_round(10), larder: 40 })
  choose(tab, "Soot", "Fern")
  choose(tab, "Fern", "Plum")
  starts_over = take_step(tab, step)
  flock = saved_game(tab).flock
  (one, other) = if starts_over { (flock[0], flock[1]) } else { (flock[2], flock[1]) }
  expect shown_pair(tab) == ("{one.id}", "{other.id}")

  // The nest is resting after the hatching.
  if step == :hatch_and_release { return }
  tab.click("Lay a clutch for 12 food")
  expect saved_game(tab).clutch.map(egg => egg.parents) == [[one.name, other.name]; 3]
  tab.click("Hatch egg 1")
  expect shown_pair(tab) == ("{flock[0].id}", "{flock[1].id}")
}

// Three animals, as in a new game, but they're Plum, Fern and Pip.
fn without_soot() -> Game {
  var game = easy_round(10)
  add_chick(edit game, 0, 1)
  nest.release(edit game, 0)
  game
}

test "a new game offers two of its own animals as parents" {
  tab = open_game(without_soot())
  tab.click("Nest")
  tab.type("Second parent", "Pip")
  tab.click("New game")
  tab.click("Start over")
  expect tab.count(css(".cards .traits")) == 2 and tab.is_enabled("Lay a clutch for 12 food")
}

// Another tab can leave any flock at all. These are all that can be made of four animals.
test "however the flock changes, both parents are in it" {
  set_time_limit(180s)
  var whole = easy_round(10)
  add_chick(edit whole, 0, 1)
  flocks = List
    .filled_by(16, kept => whole.flock.filter(member => (kept >> member.id) & 1 == 1))
    .filter(flock => flock.size >= 2)

  tab = open_game(whole)
  tab.click("Nest")
  for flock in flocks + flocks.reversed() {
    save_elsewhere(tab, Game { ..whole, flock })
    ids = flock.map(member => "{member.id}")
    expect ids.has(tab.value("First parent")) and ids.has(tab.value("Second parent"))
  }
}

// At these perches, a gale would ground the chicks in weeks that calm air doesn't.
test "an egg's bars stay in calm air, and their legend says so" {
  set_time_limit(120s)
  var game = easy_round(13)
  nest.lay(edit game, 0, 1)
  var grounded = List<Int>()
  for week in [0, 48] {
    tab = open_game(Game { ..game, week })
    expect tab.count(css(".year .east, .year .west")) == (if week == 0 { 0 } else { 3 * 8 })
    tab.click("Nest")
    expect tab.count(css(".east, .west")) == 0 and tab.has_text(css(".legend"), "in calm air")
    grounded.push(tab.count(css(".year .grounded")))
    tab.close()
  }

  expect grounded[0] == grounded[1] and grounded[0] < 3 * 24
}
