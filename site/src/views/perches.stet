// What each tree offers, and a way to hang perches without a pointer.
import ../perching
import ../rules/calendar { Season }
import ../rules/forest { Perch, Tree, lowest_perch }
import ../shown

const usual_height = 8

pub view PerchList() {
  <p class="muted">
    "You have {shown.game.perches.spare().with_noun("perch", "perches")} to spare. Each tree shows what a perch at {usual_height} m gathers in a week. A higher one gathers more, but is harder to glide to."
  </p>
  <div class="trees">
    for tree in Tree.all { <TreeCard tree={tree}/> }
  </div>
}

view TreeCard(tree: Tree) {
  // A slider jumps to a finger that lands on it, so it's put back if that turns out to be a scroll.
  var before_press: Perch? = none

  sample = Perch { tree, height: usual_height }

  <section
    class="tree"
    class.hung={shown.game.perches.on(tree) is not none}
    aria-label={tree.label}
  >
    <h3>{tree.label}</h3>
    <small class="muted">{tree.prey}</small>
    <ul>
      for season in Season.all {
        <li
          class.now={season == shown.game.season()}
          style.background-size="{sample.food(season) * 9}% 100%"
        >
          "{season.label} " <span>"{sample.food(season)}"</span>
        </li>
      }
    </ul>
    if shown.game.perches.on(tree) is some(perch) {
      <input
        type="range"
        aria-label="{tree.label} perch height"
        min={lowest_perch}
        max={tree.top}
        value={perch.height}
        on.input={perching.place(Perch.nearest(tree, value))}
        on.pointerdown={@before_press = perch}
        on.pointercancel={if @before_press is some(before) { perching.place(before) }}
      />
      <small class="yield">"{perch.height} m · {perch.food(shown.game.season())} food"</small>
      <button
        class="small"
        aria-label="Take down the {tree.label} perch"
        on.click={perching.take_down(tree)}
      >
        "Take down"
      </button>
    } else {
      <button
        class="small"
        aria-label="Hang a perch on the {tree.label}"
        disabled={shown.game.perches.spare() == 0}
        on.click={perching.place(sample)}
      >
        "Hang"
      </button>
    }
  </section>
}
