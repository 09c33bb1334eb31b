// How the page puts the game's facts into words.
import ../rules/anatomy { Socket }
import ../rules/animal { Animal }
import ../rules/calendar
import ../rules/feather { Feather, weeks_to_grow }
import ../rules/game { Game, Outing }
import ../rules/genes { Genes }
import ../rules/journey { Journey, Nerve }
import ../rules/weather { Wind }
import ../rules/wings { Wings }

pub fn ratio(glide: Int) -> Text { "{glide / 100}.{glide % 100 / 10}" }

pub fn socket_name(socket: Socket) -> Text {
  "{anatomy.wing_of(socket).label} {anatomy.place_in_wing(socket) + 1}"
}

pub fn feather_state(held: Feather?) -> Text {
  feather = held else return "empty. A new feather starts this week."
  strength = if feather.is_weak() { "weak" } else { "sound" }
  stage = if feather.is_grown() {
    "{feather.length()}% long"
  } else {
    "{feather.bands.size} of {weeks_to_grow} weeks grown"
  }

  "{strength}, {stage}. Meals: {feather.bands.map(meal => meal.name).join(", ")}."
}

pub fn trim(wings: Wings) -> Str {
  if wings.roll() > 5 { return "rolls left" }
  if wings.roll() < -5 { return "rolls right" }
  if wings.pitch() > 3 { return "tail sags" }
  if wings.pitch() < -3 { "nose drops" } else { "level" }
}

pub fn lineage(animal: Animal) -> Text {
  if animal.parents.is_empty() { return "Wild founder" }
  "Chick of {animal.parents.join(" and ")}, {animal.age.with_noun("week", "weeks")} old"
}

pub fn molt(genes: Genes) -> Text {
  "{genes.pace} a week, from {calendar.name_of(genes.molt_week)}"
}

pub table judgment(nerve: Nerve) -> Str {
  :wary => "Wary: underrates its glide"
  :sure => "Sure: knows its glide"
  :bold => "Bold: overrates its glide"
}

pub fn wind_name(wind: Wind) -> Text { "{wind.from.label} {wind.strength.name}" }

// This week's wind, or in a calm week the next spell.
pub fn wind_report(game: Game) -> Text {
  if game.wind() is some(wind) { return wind_name(wind) }
  next = weather.current_or_next(game.seed, game.week)
  "Calm. {wind_name(next.wind)} in {(next.first_week - game.week).with_noun("week", "weeks")}"
}

pub fn week_of(outing: Outing) -> Text {
  travel(outing.journey) + (if outing.meal() == :lean { ", hungry" } else { "" })
}

fn travel(planned: Journey?) -> Text {
  trip = planned else return "In the nest"
  outcomes = trip.legs.map(leg => leg.outcome())
  climbs = outcomes.count(outcome => outcome == :climbed)
  if climbs > 0 { return "Climbs down at {climbs.with_noun("gap", "gaps")}" }
  if outcomes.has(:crashed) { return "Crashes in the ferns" }
  if outcomes.has(:fell_short) { "Glides, but lands low" } else { "Glides all the way" }
}
