// Flying a week or a season, and playing it back on the page.
import ./keeper
import ./paint/motion
import ./perching
import ./rules/calendar { weeks_in_season }
import ./rules/game { Game }
import ./shown

// While a week is played back, this is the game as it was before that week.
pub var at_takeoff: Game? = none
pub var seconds_flown = 0.0
var is_flying_season = false

pub live is_under_way = @at_takeoff is not none
live week_seconds = motion.week_seconds(shown.forecast.outings)

// The week is settled and saved at once, so skipping or reloading can't change how it turns out.
pub fn fly_week() {
  if @is_under_way { return }
  perching.hang_held_perch()
  @at_takeoff = keeper.game
  keeper.fly_week()
}

// Flies week after week, until the season turns, a goal is met or there's something to decide.
pub fn fly_season() {
  if @is_under_way { return }
  @is_flying_season = true
  fly_week()
}

// Skips the rest of this week's playback, and flies no more.
pub fn stop() {
  land()
  @is_flying_season = false
}

fn land() {
  @at_takeoff = none
  @seconds_flown = 0.0
}

task play_back {
  run while @is_under_way

  var last_frame = await Window.next_frame()
  loop {
    now = await Window.next_frame()

    // A hidden tab gets no frames, so a long gap counts as a short one.
    seconds = min(now - last_frame, 250.0) / 1000.0
    last_frame = now
    @seconds_flown += seconds * (if @is_flying_season { 3.0 } else { 1.0 })
    if @seconds_flown > @week_seconds { finish_week() }
  }
}

fn finish_week() {
  has_new_goal = shown.game.goals_met != keeper.game.goals_met
  land()
  is_routine =
    shown.notes.is_empty() and not has_new_goal and shown.game.week % weeks_in_season != 0
  if @is_flying_season and is_routine { fly_week() } else { stop() }
}
