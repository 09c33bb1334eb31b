// Each animal's week, its meal and its year ahead.
import fields
import extra/data_table
import ../flight
import ../keeper
import ../rules/feather { Meal }
import ../rules/game { Outing }
import ../rules/weather { Air }
import ../selection
import ../shown
import ./outlook { Legend, YearAhead }
import ./words

// What the table sorts by.
pub data Row { id: Int, name: Text, glide: Int, aloft: Int }
pub Row is fields.Fields

fn row_for(outing: Outing) -> Row {
  animal = outing.animal
  Row { id: animal.id, name: animal.name, glide: animal.wings().glide(), aloft: animal.weeks_aloft }
}

pub view FlockTable() {
  live columns = [
    data_table.column("name", "This week"),
    data_table.column("glide", "Glide", numeric: true),
    data_table.column("aloft", "Aloft", numeric: true),
    data_table.column("meal", "Meal, and its cost", sortable: false, has_data: false),
    data_table.column("year", "Year ahead", sortable: false, has_data: false),
  ]
  live table = data_table.table(shown.forecast.outings.map(row_for), row => "{row.id}", @columns)
  live air = Air.winds(shown.game.seed)

  <data_table.Table table={@table} label="Flock" class="flock">
    view cell(row, field) {
      outing = shown.forecast.outings.first_where(outing => outing.animal.id == row.id) else return
      match field {
        "name" => <Name outing={outing}/>
        "glide" => <span class="glide">{words.ratio(row.glide)}</span>
        "aloft" => <span class="aloft">"{row.aloft} wk"</span>
        "meal" => <MealChoice outing={outing}/>
        else => <YearAhead id="year-{row.id}" animal={outing.animal} air={@air}/>
      }
    }
  </data_table.Table>
  <Legend air={@air}>
    "The bars show each week's glide, if these meals are served and the perches stay put."
  </Legend>
}

fn look_at(id: Int) {
  selection.select(id)

  // On a narrow screen, the close-up is below the table and not beside it.
  if Window.matches_media("(max-width: 1100px)") { Window.scroll_into_view("close-up") }
}

view Name(outing: Outing) {
  animal = outing.animal

  <button
    class="plain name"
    aria-label="Look at {animal.name}"
    aria-describedby="doing-{animal.id}"
    aria-pressed={selection.outing.animal.id == animal.id}
    on.click={look_at(animal.id)}
  >
    <i style.background-color="hsl({animal.genes.hue} 58% 40%)"></i>
    <b>{animal.name}</b>
    <small id="doing-{animal.id}" class.trouble={outing.is_grounded() or outing.spoils_feathers()}>
      {words.week_of(outing)}
    </small>
  </button>
}

view MealChoice(outing: Outing) {
  animal = outing.animal

  <div class="segmented" role="group" aria-label="{animal.name}'s meal">
    for meal in Meal.all {
      <button
        class="small"
        aria-pressed={animal.plan == meal}
        disabled={flight.is_under_way}
        on.click={keeper.plan_meal(animal.id, meal)}
      >
        "{meal.label} {outing.appetite.cost(meal)}"
      </button>
    }
  </div>
}
