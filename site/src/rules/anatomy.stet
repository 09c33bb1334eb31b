// Where the 24 flight feathers of a microraptor are attached. Sizes are in millimeters.

pub const socket_count = 24

// Sockets are numbered wing by wing, and in each wing from the body to the tip.
pub type Socket = Int where 0 <= it < socket_count

pub table Wing | label: Str  | first: Int | is_arm: Bool | is_left: Bool {
  left_arm     | "Left arm"  | 0          | true         | true
  right_arm    | "Right arm" | 7          | true         | false
  left_leg     | "Left leg"  | 14         | false        | true
  right_leg    | "Right leg" | 19         | false        | false
}

pub table wing_of(socket: Socket) -> Wing {
  0..=6   => :left_arm
  7..=13  => :right_arm
  14..=18 => :left_leg
  else    => :right_leg
}

// Counts from 0 at the body.
pub fn place_in_wing(socket: Socket) -> Int { socket - wing_of(socket).first }

// A socket on the right side, seen from above. `x` is its distance from the spine, and `y` runs
// toward the tail. `spread` is how far its feather leans outward: the sine of that angle, in
// hundredths. `length` and `width` are those of a usual feather there.
pub data Mount { x: Int, y: Int, spread: Int, length: Int, width: Int }

table mount_at(is_arm: Bool, place: Int) -> Mount {
  true  | 0 => Mount { x: 56, y: -42, spread: 4, length: 150, width: 42 }
  true  | 1 => Mount { x: 92, y: -46, spread: 10, length: 160, width: 44 }
  true  | 2 => Mount { x: 126, y: -56, spread: 20, length: 178, width: 46 }
  true  | 3 => Mount { x: 156, y: -68, spread: 35, length: 200, width: 48 }
  true  | 4 => Mount { x: 184, y: -76, spread: 54, length: 222, width: 50 }
  true  | 5 => Mount { x: 208, y: -80, spread: 75, length: 238, width: 50 }
  true  | _ => Mount { x: 228, y: -84, spread: 92, length: 240, width: 48 }
  false | 0 => Mount { x: 50, y: 138, spread: 8, length: 116, width: 36 }
  false | 1 => Mount { x: 78, y: 144, spread: 20, length: 134, width: 38 }
  false | 2 => Mount { x: 104, y: 150, spread: 37, length: 154, width: 40 }
  false | 3 => Mount { x: 128, y: 156, spread: 58, length: 170, width: 42 }
  false | _ => Mount { x: 150, y: 160, spread: 80, length: 176, width: 42 }
}

// A left socket's mount is the mirror image of this.
pub fn mount_of(socket: Socket) -> Mount { mount_at(wing_of(socket).is_arm, place_in_wing(socket)) }
