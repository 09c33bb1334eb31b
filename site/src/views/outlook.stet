// A bar for each of an animal's next 24 weeks, as tall as its glide.
import widgets/list_keys
import ../rules/animal { Animal, Outlook }
import ../rules/calendar
import ../rules/weather { Air }
import ../shown
import ./words

// A glide of this ratio fills the chart's height.
const tallest = 580

fn tip_for(outlook: Outlook) -> Text {
  glide = "{calendar.name_of(outlook.week)}: {words.ratio(outlook.glide)} to 1"
  wind = outlook.wind else return glide
  "{glide}, {words.wind_name(wind).lower_ascii()}"
}

// Tab stops at one bar, and the arrows move along the rest. `id` tells the page's charts apart.
pub view YearAhead(id: HtmlName, animal: Animal, air: Air) {
  var cursor: Size = 0
  live weeks = animal.year_ahead(shown.game.week, shown.game.perches, air)
  live grounded = @weeks.count(week => week.is_grounded)

  fn step(event: KeyEvent) {
    if event.alt or event.meta { return }
    move = list_keys.move_for(event.key, :row) else return
    event.prevent_default()
    next = list_keys.item_after(move, @cursor, @weeks.size, :stop, _ => true) else return
    Window.focus("{id}-{next}")
  }

  <div
    class="year"
    role="group"
    aria-label="Grounded for {@grounded} of the next {@weeks.size} weeks"
    on.keydown={step(event)}
  >
    for place, outlook in @weeks key place {
      tip = tip_for(outlook)
      <span
        id="{id}-{place}"
        role="img"
        aria-label={if outlook.is_grounded { "{tip}, grounded" } else { tip }}
        tabindex={if place == @cursor { 0 } else { -1 }}
        class.growing={outlook.is_growing}
        class.grounded={outlook.is_grounded}
        class.east={outlook.wind?.from == :east}
        class.west={outlook.wind?.from == :west}
        class.season-start={outlook.week % calendar.weeks_in_season == 0}
        style.background-size="100% {max(8, outlook.glide * 100 / tallest)}%"
        data-tip={tip}
        on.focus={@cursor = place}
      ></span>
    }
  </div>
}

pub view Legend(air: Air, children: view()) {
  <p class="legend">
    children()
    <span><i></i>"Fully feathered"</span>
    <span><i class="growing"></i>"Growing feathers"</span>
    <span><i class="grounded"></i>"Grounded"</span>
    if air != :calm {
      <span><i class="east"></i>"East wind"</span>
      <span><i class="west"></i>"West wind"</span>
    }
  </p>
}
