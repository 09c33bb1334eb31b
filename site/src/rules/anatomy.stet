// Where the 24 flight feathers of a microraptor are attached. Sizes are in millimeters.

pub const socket_count = 24

// Sockets are numbered wing by wing, and in each wing from the body to the tip.
pub type Socket = Int where 0 <= it < socket_count

pub table Wing | label: Str  | first: Int | is_arm: Bool | is_left: Bool {
  left_arm     | "Left arm"  | 0          | true         | true
  right_arm    | "Right arm" | 7          | true         | false
  left_leg     | "Left leg"  | 14         | false        | true
  right_leg    | "Right leg" | 19         | false        | false
}

pub table wing_of(socket: Socket) -> Wing {
  0..=6   => :left_arm
  7..=13  => :right_arm
  14..=18 => :left_leg
  else    => :right_leg
}

// Counts from 0 at the body.
pub fn place_in_wing(socket: Socket) -> Int { socket - wing_of(socket).first }
