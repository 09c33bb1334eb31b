// The goals, and the cheering when one is met.
import icons { Icon }
import widgets/dialog
import widgets/toasts
import ../rules/animal { Animal }
import ../rules/goals { Goal, Tally, family_size }
import ../shown

pub view GoalList() {
  <ul class="goals">
    for goal in Goal.all {
      is_met = shown.game.goals_met.has(goal)
      <li class.met={is_met}>
        <Icon name={if is_met { icons.circle_check } else { icons.circle }}/>
        <b>{goal.title}</b>
        <small>
          {goal.task} if is_met { <span class="sr-only">" Done."</span> }
        </small>
      </li>
    }
  </ul>
}

pub view NextGoal() {
  met = shown.game.goals_met

  <section class="sheet next-goal" aria-label="Next goal">
    if goals.next(met) is some(goal) {
      <h3>"Next: {goal.title}"</h3>
      <p>{goal.task}</p>
    } else {
      <h3>"Your family rode out the gales"</h3>
    }
    <Family tally={if met.has(:year_aloft) { :gale_weeks } else { :weeks_aloft }}/>
  </section>
}

fn caption(tally: Tally) -> Text {
  match tally {
    :weeks_aloft => "A family is {family_size} of your chicks, each {tally.target} weeks aloft."
    :gale_weeks => "Each chick's gale weeks since it last touched the ground."
  }
}

view Family(tally: Tally) {
  family = goals.family(shown.game.flock, tally)

  <small>{caption(tally)}</small>
  <div class="family">
    for place in 0..family_size {
      chick: read Animal? = family.get(place)
      weeks = if chick is some(hatched) { tally.count_for(hatched) } else { 0 }
      <label>
        <progress max={tally.target} value={min(weeks, tally.target)}></progress>
        <small>
          if chick is some(hatched) { "{hatched.name} {weeks}" } else { "Unhatched" }
        </small>
      </label>
    }
  </div>
}

pub view Cheers() {
  var announced = shown.game.goals_met
  var shows_victory = false

  task announce {
    restart on shown.game.goals_met

    for goal in shown.game.goals_met {
      if @announced.has(goal) { continue }
      if goal == :year_aloft {
        @shows_victory = true
      } else {
        toasts.show("Goal met: {goal.title}", kind: :success)
      }
    }

    @announced = shown.game.goals_met
  }

  if @shows_victory {
    <dialog.Dialog class="victory" aria-label="Airborne all year" on.close={@shows_victory = false}>
      <Icon name={icons.feather}/>
      <h2>"Airborne all year"</h2>
      <p>
        "Four seasons went by, and not one of them set foot on the ground. It took you {shown.game.week} weeks."
      </p>
      <Family tally={:weeks_aloft}/>
      <button class="primary" on.click={@shows_victory = false}>"Keep flying"</button>
    </dialog.Dialog>
  }
}
