// What the player most needs to know before flying a week.
import ./rules/game { Forecast, Game, Outing }

pub data Advice { key text: Text, is_warning: Bool }

// "Soot", "Soot and Plum" or "Soot, Plum and Fern".
fn names(outings: [Outing]) -> Text? {
  all = outings.map(outing => outing.animal.name)
  last = try all.last()
  if all.size == 1 { last } else { "{all[..all.size - 1].join(", ")} and {last}" }
}

// It's empty for a week that needs no thought.
pub fn about(game: Game, forecast: Forecast) -> List<Advice> {
  outings = forecast.outings
  var found = List<Advice>()
  if names(outings.filter(outing => outing.is_grounded())) is some(who) {
    found.push(Advice {
      text: "{who} will touch the ground. {remedy(game, outings)}",
      is_warning: true,
    })
  }

  if names(outings.filter(outing => outing.spoils_feathers())) is some(who) {
    found.push(Advice { text: "{who} will go hungry, and grow weak feathers.", is_warning: true })
  }

  if shortage(game, forecast) is some(text) { found.push(Advice { text, is_warning: true }) }

  if names(outings.filter(outing => outing.animal.plumage.turn == outing.animal.genes.pace))
      is some(who) {
    found.push(Advice {
      text: "A molt has begun for {who}. Feasts now grow the longest feathers.",
      is_warning: false,
    })
  }

  found
}

fn remedy(game: Game, outings: [Outing]) -> Str {
  if game.perches.spare() > 0 { return "Click a trunk to hang a perch in the widest gap." }
  balks = outings.any(outing => outing.journey?.legs.any(leg => leg.outcome() == :climbed) == true)
  if balks {
    "Lower the perch that's out of reach, or narrow the gap."
  } else {
    "A bold glider falls short, so raise its perch clear of the ferns."
  }
}

fn shortage(game: Game, forecast: Forecast) -> Str? {
  if forecast.outings.any(outing => outing.portion < outing.appetite.wanted()) {
    return "The larder can't cover these meals. Raise a perch, or try a richer tree."
  }

  drain = game.larder - forecast.larder
  if drain > forecast.larder { "At this rate, the larder runs out next week." } else { none }
}
