// The forest's words, which are markup that lies over its canvases.
import icons { Icon }
import ../paint/colors
import ../paint/shapes { Point }
import ../paint/stage
import ../rules/calendar { Season }
import ../rules/forest { Perch, Tree }
import ../rules/weather { Half, Wind }

// A length on the stage, as a percentage of the forest's width.
fn share(length: F64) -> F64 { length * 100.0 / stage.width }

pub view TreeNames(season: Season) {
  <div class="names" aria-hidden="true" style.background-color={colors.of(season).soil}>
    <Name meters={0} text="Roost"/>
    for tree in Tree.all { <Name meters={tree.x} text={tree.label}/> }
    <Name meters={forest.ring_length} text="Roost"/>
  </div>
}

view Name(meters: Int, text: Str) {
  <span style.left="{share(stage.at(F64(meters), 0.0).x)}cqw">{text}</span>
}

pub view PerchLabel(perch: Perch, season: Season, is_faint: Bool = false) {
  Point { x, y } = stage.place_of(perch)

  <div
    class="perch-label"
    class.faint={is_faint}
    aria-hidden="true"
    style.left="{share(x)}cqw"
    style.top="{share(y + 22.0)}cqw"
  >
    <span>"{perch.height} m"</span><i>"·"</i><span>"{perch.food(season)} food"</span>
  </div>
}

pub view WindLabels(wind: Wind) {
  for half in Half.all {
    is_headwind = half == wind.headwind_half()
    name = if is_headwind { "Headwind" } else { "Tailwind" }
    <div
      class="wind-label"
      class.home={half == :way_home}
      role="img"
      aria-label="{name} on {half.label}"
    >
      if is_headwind { <Icon name={icons.arrow_left}/> }
      <span>{name}</span>
      if not is_headwind { <Icon name={icons.arrow_right}/> }
    </div>
  }
}
