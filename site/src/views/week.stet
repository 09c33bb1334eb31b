// The date, the larder and the buttons that move time on.
import icons { Icon }
import ../keeper
import ../rules/calendar
import ../rules/game { larder_size }

pub view Almanac() {
  <p class="date">
    "Year {calendar.year_of(keeper.current.week)} · {calendar.name_of(keeper.current.week)}"
  </p>
  <p class="larder">
    <b>"Larder {keeper.current.larder} of {larder_size}"</b>
    <small>
      "+{keeper.forecast.gathered} gathered, −{keeper.forecast.eaten} eaten, {keeper.forecast.larder} left"
    </small>
  </p>
}

pub view FlightBar() {
  <div class="flight-bar">
    <div class="advice" role="status">
      for note in keeper.notes {
        <p class.trouble={note.is_warning}>{note.text}</p>
      }
      if keeper.notes.is_empty() {
        <p>"All clear. Drag a perch higher for more food, if their wings allow."</p>
      }
    </div>
    <button on.click={keeper.toggle_season()}>
      if keeper.is_flying_season {
        <Icon name={icons.pause}/> "Stop"
      } else {
        <Icon name={icons.fast_forward}/> "Fly the season"
      }
    </button>
    <button class="primary" on.click={keeper.fly_or_skip()}>
      if keeper.is_flying {
        <Icon name={icons.skip_forward}/> "Skip"
      } else {
        <Icon name={icons.feather}/> "Fly the week"
      }
    </button>
  </div>
}
