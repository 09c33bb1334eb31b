// A bar for each of an animal's next 24 weeks, as tall as its glide.
import ../keeper
import ../rules/animal { Animal }
import ../rules/calendar
import ./words

// A glide of this ratio fills the chart's height.
const tallest = 580

pub view YearAhead(animal: Animal) {
  live weeks = animal.year_ahead(keeper.current.week, keeper.current.perches)
  live grounded = @weeks.count(week => week.is_grounded)

  <div
    class="year"
    role="img"
    aria-label="Grounded for {@grounded} of the next {@weeks.size} weeks"
  >
    for outlook in @weeks {
      <span
        class.growing={outlook.is_growing}
        class.grounded={outlook.is_grounded}
        class.season-start={outlook.week % calendar.weeks_in_season == 0}
        style.background-size="100% {max(8, outlook.glide * 100 / tallest)}%"
        data-tip="{calendar.name_of(outlook.week)}: {words.ratio(outlook.glide)} to 1"
      ></span>
    }
  </div>
}

pub view Legend(children: view()) {
  <p class="legend">
    children()
    <span><i></i>"Fully feathered"</span>
    <span><i class="growing"></i>"Growing feathers"</span>
    <span><i class="grounded"></i>"Grounded"</span>
  </p>
}
