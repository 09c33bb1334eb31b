// The game that's being played, which is saved in the browser after every change.
import storage
import ./advice
import ./paint/motion
import ./rules/calendar { weeks_in_season }
import ./rules/feather { Meal }
import ./rules/forest { Perch, Perches, Tree }
import ./rules/game { Game }
import ./rules/nest
import ./scrolling

const save_key = "game"

// A perch in the player's hand, and the others that stay where they are.
data Drag { pointer: Int, held: Perch, others: Perches }

var drawn_seed = new_seed()
var drag: Drag? = none
var selected_id = 0

// While a flight is shown, this is the game as it was at takeoff.
var replayed: Game? = none
pub var flown_seconds = 0.0
var is_flying_season = false

// The text of a save that a new game has stood in for. The next move replaces it in storage.
pub var unread_save: Text? = none

// A first game isn't saved until its first move, but its winds are on show before that.
live first_seed = storage.slot("first_seed", @drawn_seed, shows_notice: false)
live saved = storage.slot(save_key, Game(@first_seed.value), on.outside_change: settle())

// The page shows what a drag would do, but nothing is saved until the perch is hung.
pub live current = if @drag is some(drag) {
  Game { ..@saved.value, perches: drag.perches() }
} else {
  @replayed else @saved.value
}

pub live wind = @current.wind()
pub live forecast = @current.forecast()
pub live notes = advice.about(@current, @forecast)
live week_seconds = motion.week_seconds(@forecast.outings)
pub live is_flying = @replayed is not none
pub live is_dragging = @drag is not none

// If the selected animal has gone, the oldest stands in.
pub live selected = @forecast.outings.first_where(outing => outing.animal.id == @selected_id)
  else @forecast.outings[0]

fn new_seed() -> u32 { u32(Random.below(1_000_000_000)) }

task keep_first_seed {
  run while @saved.found is none and @first_seed.found is none

  @first_seed.set(@drawn_seed)
}

// If the slot has read a game before, it goes on with that one, and there's no new game to explain.
task keep_unread_save {
  run while @saved.is_unreadable and @saved.found is none

  @unread_save = Storage.get(:local, save_key)
}

pub fn dismiss_unread_save() { @unread_save = none }

fn Drag.perches(self) -> Perches { Perches(@others.all() + [@held]) }

pub fn start_drag(pointer: Int, held: Perch) {
  if @is_dragging or @is_flying { return }
  scrolling.hold_still()
  var others = @current.perches
  others.place(held)
  others.remove(held.tree)
  @drag = Drag { pointer, held, others }
}

// A held perch passes over any tree that has one already.
pub fn drag_to(pointer: Int, perch: Perch) {
  if @drag is some(drag)
      and drag.pointer == pointer
      and drag.held != perch
      and drag.others.on(perch.tree) is none {
    scrolling.hold_still()
    @drag = Drag { ..drag, held: perch }
  }
}

pub fn finish_drag(pointer: Int) {
  if @drag?.pointer == pointer { hang_held_perch() }
}

// Whatever uses the perches does this first, so that it acts on the ones that the page shows.
fn hang_held_perch() {
  perches = @drag?.perches() else return
  @saved.change(it => it.perches = copy perches)
  @drag = none
}

pub fn cancel_drag() { @drag = none }

pub fn select(id: Int) { @selected_id = id }

pub fn plan_meal(id: Int, meal: Meal) { @saved.change(it => it.plan_meal(id, meal)) }

pub fn place_perch(perch: Perch) {
  scrolling.hold_still()
  hang_held_perch()
  @saved.change(it => it.perches.place(perch))
}

pub fn remove_perch(tree: Tree) {
  scrolling.hold_still()
  hang_held_perch()
  @saved.change(it => it.perches.remove(tree))
}

pub fn lay(one_id: Int, other_id: Int) { @saved.change(it => nest.lay(edit it, one_id, other_id)) }

pub fn hatch(egg: Int) {
  select(@current.clutch.get(egg)?.id else return)
  @saved.change(it => nest.hatch(edit it, egg))
}

pub fn start_molt(id: Int) { @saved.change(it => it.start_molt(id)) }

pub fn release(id: Int) { @saved.change(it => nest.release(edit it, id)) }

pub fn start_over() {
  settle()
  @selected_id = 0
  @saved.set(Game(new_seed()))
}

// The week is settled and saved at once, so skipping or reloading can't change how it turns out.
pub fn fly_week() {
  if @is_flying { return }
  hang_held_perch()
  @replayed = @saved.value
  @saved.change(it => it.fly_week())
}

fn land() {
  @replayed = none
  @flown_seconds = 0.0
}

// Drops whatever is half done, so that the page shows the saved game.
pub fn settle() {
  cancel_drag()
  land()
  @is_flying_season = false
}

// Flies week after week, until the season turns, a goal is met or there's something to decide.
pub fn fly_season() {
  if @is_flying { return }
  @is_flying_season = true
  fly_week()
}

task play_flight {
  run while @is_flying

  var last_frame = await Window.next_frame()
  loop {
    now = await Window.next_frame()

    // A hidden tab gets no frames, so a long gap counts as a short one.
    seconds = min(now - last_frame, 250.0) / 1000.0
    last_frame = now
    @flown_seconds += seconds * (if @is_flying_season { 3.0 } else { 1.0 })
    if @flown_seconds > @week_seconds { finish_week() }
  }
}

fn finish_week() {
  has_new_goal = @current.goals_met != @saved.value.goals_met
  land()
  is_routine = @notes.is_empty() and not has_new_goal and @current.week % weeks_in_season != 0
  if @is_flying_season and is_routine { fly_week() } else { settle() }
}
