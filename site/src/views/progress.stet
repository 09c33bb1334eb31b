// The goals, and the cheering when one is met.
import icons { Icon }
import widgets/dialog
import widgets/toasts
import ../rules/calendar { weeks_in_year }
import ../rules/goals { Goal, family_size, gale_weeks_to_ride }
import ../shown

pub view GoalList() {
  <ul class="goals">
    for goal in Goal.all {
      is_met = shown.game.goals_met.has(goal)
      <li class.met={is_met}>
        <Icon name={if is_met { icons.circle_check } else { icons.circle }}/>
        <b>{goal.title}</b>
        <small>
          {goal.task} if is_met { <span class="sr-only">" Done."</span> }
        </small>
      </li>
    }
  </ul>
}

pub view NextGoal() {
  met = shown.game.goals_met
  has_won = met.has(:year_aloft)
  next = Goal.all.first_where(goal => not met.has(goal) and (goal == :storm_riders or not has_won))

  <section class="sheet next-goal" aria-label="Next goal">
    if next is some(goal) {
      <h3>"Next: {goal.title}"</h3>
      <p>{goal.task}</p>
    } else {
      <h3>"Your family rode out the gales"</h3>
    }
    if has_won { <Riders/> } else { <Family/> }
  </section>
}

view Family() {
  family = goals.family(shown.game.flock)

  <small>"A family is {family_size} of your chicks, each {weeks_in_year} weeks aloft."</small>
  <Counts
    counts={family.map(chick => Count { name: chick.name, weeks: chick.weeks_aloft })}
    target={weeks_in_year}
  />
}

view Riders() {
  riders = goals.riders(shown.game.flock)

  <small>"Each chick's gale weeks since it last touched the ground."</small>
  <Counts
    counts={riders.map(chick => Count { name: chick.name, weeks: chick.gale_weeks })}
    target={gale_weeks_to_ride}
  />
}

data Count { name: Text, weeks: Size }

view Counts(counts: [Count], target: Int) {
  <div class="family">
    for place in 0..family_size {
      count: read Count? = counts.get(place)
      <label>
        <progress max={target} value={min(count?.weeks else 0, target)}></progress>
        <small>
          if count is some(chick) { "{chick.name} {chick.weeks}" } else { "Unhatched" }
        </small>
      </label>
    }
  </div>
}

pub view Cheers() {
  var announced = shown.game.goals_met
  var shows_victory = false

  task announce {
    restart on shown.game.goals_met

    for goal in shown.game.goals_met {
      if @announced.has(goal) { continue }
      if goal == :year_aloft {
        @shows_victory = true
      } else {
        toasts.show("Goal met: {goal.title}", kind: :success)
      }
    }

    @announced = shown.game.goals_met
  }

  if @shows_victory {
    <dialog.Dialog class="victory" aria-label="Airborne all year" on.close={@shows_victory = false}>
      <Icon name={icons.feather}/>
      <h2>"Airborne all year"</h2>
      <p>
        "Four seasons went by, and not one of them set foot on the ground. It took you {shown.game.week} weeks."
      </p>
      <Family/>
      <button class="primary" on.click={@shows_victory = false}>"Keep flying"</button>
    </dialog.Dialog>
  }
}
