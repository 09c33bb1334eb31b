import ../samples { shuffled_order }

test "a chick opens like one parent, and goes on like the other" {
  chick = inherit(in_pairs, wing_by_wing, 4)
  expect chick.sockets[..10] == [6, 13, 5, 12, 0, 1, 2, 3, 4, 14]
}

test "any cut gives every socket one turn" {
  chick = inherit(tips_first, in_pairs, each(0..socket_count))
  expect chick.sockets.sorted() == wing_by_wing.sockets.sorted()
}

test "a saved order that repeats a socket is refused" {
  saved = json.encode(in_pairs)
  expect json.try_decode<MoltOrder>(saved) == in_pairs
  expect json.try_decode<MoltOrder>(saved.replace("13", "12")) is none
}

test "any two orders cross to give every socket one turn" (
  seed: u32,
  other_seed: u32,
  cut: Socket,
) {
  chick = inherit(shuffled_order(seed), shuffled_order(other_seed), cut)
  expect chick.sockets.sorted() == wing_by_wing.sockets.sorted()
}
