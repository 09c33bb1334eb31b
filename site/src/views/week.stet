// The date, the wind, the larder and the buttons that move time on.
import icons { Icon }
import ../flight
import ../rules/calendar
import ../rules/game { larder_size }
import ../shown
import ./words

pub view Almanac() {
  <div class="today">
    <p class="date">
      "Year {calendar.year_of(shown.game.week)} · {calendar.name_of(shown.game.week)}"
    </p>
    <p class="wind" class.blowing={shown.wind is not none}>{words.wind_report(shown.game)}</p>
  </div>
  <p class="larder">
    <b>"Larder {shown.game.larder} of {larder_size}"</b>
    <small>
      "+{shown.forecast.gathered} gathered, −{shown.forecast.eaten} eaten, {shown.forecast.larder} left"
    </small>
  </p>
}

pub view FlightBar() {
  <div class="flight-bar">
    <div class="advice" role="status">
      for note in shown.notes {
        <p class.trouble={note.is_warning}>{note.text}</p>
      }
      if shown.notes.is_empty() {
        <p>"All clear. Drag a perch higher for more food, if their wings allow."</p>
      }
    </div>
    <div class="controls">
      // Skip has a column of its own, so that pressing it a moment too late can't fly another week.
      if flight.is_under_way {
        <button
          class="ghost"
          on.click={
            flight.stop()
            Window.focus("fly")
          }
        >
          "Skip"
        </button>
      }
      <button
        aria-disabled={flight.is_under_way}
        on.click={flight.fly_season()}
        data-tip="Stops early if anything needs your attention"
      >
        <Icon name={icons.fast_forward}/>"Fly the season"
      </button>
      <button
        id="fly"
        class="primary"
        aria-disabled={flight.is_under_way}
        on.click={flight.fly_week()}
      >
        <Icon name={icons.feather}/>"Fly the week"
      </button>
    </div>
  </div>
}
