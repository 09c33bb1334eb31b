// The date, the wind, the larder and the buttons that move time on.
import icons { Icon }
import ../keeper
import ../rules/calendar
import ../rules/game { larder_size }
import ./words

pub view Almanac() {
  <div class="today">
    <p class="date">
      "Year {calendar.year_of(keeper.current.week)} · {calendar.name_of(keeper.current.week)}"
    </p>
    <p class="wind" class.blowing={keeper.wind is not none}>{words.wind_report(keeper.current)}</p>
  </div>
  <p class="larder">
    <b>"Larder {keeper.current.larder} of {larder_size}"</b>
    <small>
      "+{keeper.forecast.gathered} gathered, −{keeper.forecast.eaten} eaten, {keeper.forecast.larder} left"
    </small>
  </p>
}

pub view FlightBar() {
  <div class="flight-bar">
    <div class="advice" role="status">
      for note in keeper.notes {
        <p class.trouble={note.is_warning}>{note.text}</p>
      }
      if keeper.notes.is_empty() {
        <p>"All clear. Drag a perch higher for more food, if their wings allow."</p>
      }
    </div>
    <div class="controls">
      // Skip has a column of its own, so that pressing it a moment too late can't fly another week.
      if keeper.is_flying {
        <button
          class="ghost"
          on.click={
            keeper.settle()
            Window.focus("fly")
          }
        >
          "Skip"
        </button>
      }
      <button
        aria-disabled={keeper.is_flying}
        on.click={keeper.fly_season()}
        data-tip="Stops early if anything needs your attention"
      >
        <Icon name={icons.fast_forward}/>"Fly the season"
      </button>
      <button
        id="fly"
        class="primary"
        aria-disabled={keeper.is_flying}
        on.click={keeper.fly_week()}
      >
        <Icon name={icons.feather}/>"Fly the week"
      </button>
    </div>
  </div>
}
