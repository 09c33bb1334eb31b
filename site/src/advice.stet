// What the player most needs to know before flying a week.
import ./rules/forest { Perch }
import ./rules/game { Forecast, Game, Outing }
import ./rules/journey { Stop }
import ./rules/remedy { Remedy, for_week }
import ./rules/weather { Wind }

pub data Advice { key text: Text, is_warning: Bool }

// "Soot", "Soot and Plum" or "Soot, Plum and Fern".
fn names(outings: [Outing]) -> Text? {
  all = outings.map(outing => outing.animal.name)
  last = try all.last()
  if all.size == 1 { last } else { "{all[..all.size - 1].join(", ")} and {last}" }
}

// It's empty for a week that needs no thought.
pub fn about(game: Game, forecast: Forecast) -> List<Advice> {
  outings = forecast.outings
  var found = List<Advice>()
  if names(outings.filter(outing => outing.is_grounded())) is some(who) {
    remedy = for_week(game) else panic("whoever is grounded has a gap to mend")
    found.push(Advice { text: "{who} will touch the ground. {explain(remedy)}", is_warning: true })
  }

  if names(outings.filter(outing => outing.spoils_feathers())) is some(who) {
    found.push(Advice { text: "{who} will go hungry, and grow weak feathers.", is_warning: true })
  }

  if shortage(game, forecast) is some(text) { found.push(Advice { text, is_warning: true }) }

  if names(outings.filter(outing => outing.animal.plumage.turn == outing.animal.genes.pace))
      is some(who) {
    found.push(Advice {
      text: "A molt has begun for {who}. Feasts now grow the longest feathers.",
      is_warning: false,
    })
  }

  spell = weather.current_or_next(game.seed, game.week)
  if spell.first_week == game.week {
    found.push(Advice { text: announce(spell.wind), is_warning: false })
  }

  found
}

fn announce(wind: Wind) -> Text {
  article = if wind.from == :east { "An" } else { "A" }
  "{article} {wind.from.name} {wind.strength.name} is against them on {wind.headwind_half().label}."
}

fn name_of(stop: Stop) -> Str { stop.tree?.label else "Roost" }

fn explain_move(stop: Stop, perch: Perch) -> Text {
  verb = if stop.rise_to(perch) < 0 { "Lower" } else { "Raise" }
  "{verb} the {name_of(stop)} perch to {perch.height} m."
}

fn explain(remedy: Remedy) -> Text {
  (from, to) = (name_of(remedy.from), name_of(remedy.to))
  match remedy.step {
    :move_far_perch(perch) => explain_move(remedy.to, perch)
    :move_near_perch(perch) => explain_move(remedy.from, perch)
    :hang_perch if remedy.from.tree is none and remedy.to.tree is none =>
      "Click a trunk to hang a perch."
    :hang_perch => "Click a trunk between {from} and {to} to hang a perch."
    :try_other_trees => "The gap from {from} to {to} is too wide. Try other trees."
  }
}

fn shortage(game: Game, forecast: Forecast) -> Str? {
  if forecast.outings.any(outing => outing.portion < outing.appetite.wanted()) {
    // Whoever is grounded has a remedy already, which may be to lower a perch.
    if forecast.outings.any(outing => outing.is_grounded()) {
      return "The larder can't cover these meals."
    }

    return "The larder can't cover these meals. Raise a perch, or try a richer tree."
  }

  drain = game.larder - forecast.larder
  if drain > forecast.larder { "At this rate, the larder runs out next week." } else { none }
}
