// What each tree offers, and a way to hang perches without a pointer.
import ../keeper
import ../rules/calendar { Season }
import ../rules/forest { Perch, Tree, lowest_perch }

const usual_height = 8

pub view PerchList() {
  <p class="muted">
    "You have {keeper.current.perches.spare().with_noun("perch", "perches")} to spare. Each tree shows what a perch at {usual_height} m gathers in a week. A higher one gathers more, but is harder to glide to."
  </p>
  <div class="trees">
    for tree in Tree.all { <TreeCard tree={tree}/> }
  </div>
}

view TreeCard(tree: Tree) {
  // A slider jumps to a finger that lands on it, so it's put back if that turns out to be a scroll.
  var before_press: Perch? = none

  sample = Perch { tree, height: usual_height }

  <section
    class="tree"
    class.hung={keeper.current.perches.on(tree) is not none}
    aria-label={tree.label}
  >
    <h3>{tree.label}</h3>
    <small class="muted">{tree.prey}</small>
    <ul>
      for season in Season.all {
        <li
          class.now={season == keeper.current.season()}
          style.background-size="{sample.food(season) * 9}% 100%"
        >
          "{season.label} " <span>"{sample.food(season)}"</span>
        </li>
      }
    </ul>
    if keeper.current.perches.on(tree) is some(perch) {
      <input
        type="range"
        aria-label="{tree.label} perch height"
        min={lowest_perch}
        max={tree.top}
        value={perch.height}
        on.input={keeper.place_perch(Perch.nearest(tree, value))}
        on.pointerdown={@before_press = perch}
        on.pointercancel={if @before_press is some(before) { keeper.place_perch(before) }}
      />
      <small class="yield">"{perch.height} m · {perch.food(keeper.current.season())} food"</small>
      <button
        class="small"
        aria-label="Take down the {tree.label} perch"
        on.click={keeper.remove_perch(tree)}
      >
        "Take down"
      </button>
    } else {
      <button
        class="small"
        aria-label="Hang a perch on the {tree.label}"
        disabled={keeper.current.perches.spare() == 0}
        on.click={keeper.place_perch(sample)}
      >
        "Hang"
      </button>
    }
  </section>
}
