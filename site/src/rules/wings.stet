// The shape of the four wings, and how well that shape flies. A Wings holds nothing but its vanes.
// The painter draws those, and every figure here is worked out from them, so the two can't differ.
import ./anatomy { Socket, socket_count }
import ./feather { Feather }
import ./molt_order
import ./plumage { Plumage }

// The inherited length of an animal's feathers, as a percentage of the usual.
pub type Reach = Int where 80 <= it <= 130

// Centimeters forward for each meter of height lost, so 350 is a glide of 3.5 to 1.
pub type Glide = Int where 0 <= it <= 1000

const usual_glide = 440

// One feather in place, in millimeters as seen from above. `x` and `spread` are negative on the
// left.
pub type Vane {
  pub readonly socket: Socket,
  pub readonly feather: Feather,
  pub readonly x: Int,
  pub readonly y: Int,
  pub readonly spread: Int,
  pub readonly length: Int,
  pub readonly width: Int,
}
  // These limits keep the sums for lift and balance in range.
  claim 0 <= @length <= 330 and 0 <= @width <= 50 and -230 <= @x <= 230 and -100 <= @spread <= 100

// All vanes have the same outline, so this is in proportion to the area that's painted.
fn Vane.area(self) -> Int {
  claim 0 <= result <= 16_500

  @length * @width
}

// How hard the vane rolls the animal, which is its area times its middle's distance from the spine.
fn Vane.leverage(self) -> Int {
  claim -7_000_000 <= result <= 7_000_000

  @area() * (@x + @length * @spread / 200)
}

// A vane is rooted in its socket, on its own side of the body. Its size follows from how its
// feather grew, and from the animal's reach.
spec fn Vane.fits(self, reach: Reach) -> Bool {
  mount = anatomy.mount_of(@socket)
  is_left = @socket is 0..=6 | 14..=18
  (if is_left {
    @x == -mount.x and @spread == -mount.spread
  } else {
    @x == mount.x and @spread == mount.spread
  })
    and @y == mount.y
    and @length == mount.length * @feather.length() * reach / 10_000
    and @width == mount.width * @feather.width() / 100
}

fn vane_for(socket: Socket, feather: Feather, reach: Reach) -> Vane {
  mount = anatomy.mount_of(socket)
  side = if anatomy.wing_of(socket).is_left { -1 } else { 1 }
  Vane {
    socket,
    feather,
    x: side * mount.x,
    y: mount.y,
    spread: side * mount.spread,
    length: mount.length * feather.length() * reach / 10_000,
    width: mount.width * feather.width() / 100,
  }
}

pub type Wings { pub readonly vanes: List<Vane> }
  claim @vanes.size <= socket_count

// There's one vane for each feather that's present, and no others.
pub spec fn Wings.are_made_of(self, feathers: [Feather?], reach: Reach) -> Bool {
  (every vane in @vanes { feathers[vane.socket] == vane.feather and vane.fits(reach) })
    and every socket, held in feathers {
      @vanes.count(vane => vane.socket == socket) == (if held is none { 0 } else { 1 })
    }
}

pub fn Wings.new(plumage: Plumage, reach: Reach) -> Wings {
  claim result.are_made_of(plumage.feathers, reach)

  var vanes = List<Vane>()
  for socket in 0..socket_count {
    invariant every other, held in plumage.feathers {
      vanes.count(vane => vane.socket == other)
        == (if held is none or other >= socket { 0 } else { 1 })
    }

    if plumage.feathers[socket] is some(feather) { vanes.push(vane_for(socket, feather, reach)) }
  }

  Wings { vanes }
}

// Lift and pitch are measured against a complete, well-fed plumage of the usual length.
const usual = Wings(Plumage(molt_order.in_pairs, Feather.grown_on(:feast)), 100)
const usual_area = usual.area()
const usual_arm_share = usual.arm_share()

fn Wings.area(self) -> Int { @vanes.sum(vane => vane.area()) }

fn Wings.arm_share(self) -> Int {
  proof sum_bounds(
    @vanes,
    vane => if anatomy.wing_of(vane.socket).is_arm { vane.area() } else { 0 },
    0,
    16_500,
  )
  on_arms = @vanes.sum(vane => if anatomy.wing_of(vane.socket).is_arm { vane.area() } else { 0 })
  percent(on_arms, @area())
}

// A hatchling has no vanes at all, so the whole may be 0.
fn percent(part: Int, whole: Int) -> Int {
  if whole == 0 { 0 } else { 100 * part / whole }
}

// As a percentage of the usual.
pub fn Wings.lift(self) -> Int { percent(@area(), usual_area) }

// From -100 if only the left side lifts, to 100 if only the right does.
pub fn Wings.roll(self) -> Int {
  proof sum_bounds(@vanes, vane => vane.leverage(), -7_000_000, 7_000_000)
  proof sum_bounds(@vanes, vane => vane.leverage().abs(), 0, 7_000_000)
  percent(@vanes.sum(vane => vane.leverage()), @vanes.sum(vane => vane.leverage().abs()))
}

// Above 0 the arms carry more than their share and the tail sags. Below 0 the nose drops.
pub fn Wings.pitch(self) -> Int { @arm_share() - usual_arm_share }

// The percentage of the lift that's left once the animal has steered against its roll and pitch.
pub fn Wings.balance(self) -> Int { max(0, 100 - @roll().abs() / 2 - @pitch().abs()) }

pub fn Wings.glide(self) -> Glide {
  claim never panics

  usual_glide * @lift() * @balance() / 10_000
}
