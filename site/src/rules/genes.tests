test "a chick takes after its parents" (seed: u32) {
  var rng = random.new(seed)
  chick = cross(long_winged, slow_molter, edit rng)
  expect chick.reach is 85..=97 | 103..=115
  expect chick.nerve != :sure and chick.molt_week <= 3

  (one, other) = (long_winged.order, slow_molter.order)
  expect any cut in 0..socket_count {
    chick.order == molt_order.inherit(one, other, cut)
      or chick.order == molt_order.inherit(other, one, cut)
  }
}
