test "a chick takes after its parents" (seed: u32) {
  var rng = random.new(seed)
  chick = cross(long_winged, slow_molter, edit rng)
  expect chick.reach is 85..=97 | 103..=115
  expect chick.nerve != :sure and chick.molt_week <= 3

  (one, other) = (long_winged.order, slow_molter.order)
  expect any cut in 0..socket_count {
    chick.order == molt_order.inherit(one, other, cut)
      or chick.order == molt_order.inherit(other, one, cut)
  }
}

// A claim says what a chick may be. These tests say that each such chick turns up, and how often.
fn brood(one: Genes, other: Genes) -> List<Genes> {
  var rng = random.new(1), chicks = List<Genes>()
  for _ in 0..2000 { chicks.push(cross(one, other, edit rng)) }
  chicks
}

fn distinct(values: [Int]) -> List<Int> {
  var found = List<Int>()
  for value in Set.of(values) { found.push(value) }
  found.sorted()
}

test "chicks' orders mix their parents', at every cut and with either one leading" {
  (one, other) = (long_winged.order, slow_molter.order)
  orders = brood(long_winged, slow_molter).map(chick => chick.order)
  for cut in 0..socket_count {
    expect orders.has(molt_order.inherit(one, other, cut))
    expect orders.has(molt_order.inherit(other, one, cut))
  }

  expect orders.count(order => order != one and order != other) > 1500
}

test "each trait comes from either parent, and drifts both ways" {
  chicks = brood(long_winged, Genes { ..slow_molter, molt_week: 23 })
  expect distinct(chicks.map(chick => Int(chick.molt_week))) == [0, 1, 2, 3, 22, 23]
  expect distinct(chicks.map(chick => Int(chick.reach)))
    == List.filled_by(13, i => 85 + i) + List.filled_by(13, i => 103 + i)

  // Half should be bold, and a tenth should have the pace that neither parent has.
  expect chicks.count(chick => chick.nerve == :bold) is 900..=1100
  expect chicks.count(chick => chick.pace == 1) is 800..=1000
  expect chicks.count(chick => chick.pace == 2) is 150..=250
}

test "traits are drawn apart, so that a chick can have the best of both parents" {
  mixes = brood(long_winged, Genes { ..slow_molter, molt_week: 12 }).map(chick => [
    chick.reach > 100,
    chick.pace == 3,
    chick.molt_week < 6,
    chick.nerve == :bold,
    chick.order.sockets[0] == 0,
  ])
  expect Set.of(mixes).size == 32
}

test "two quick molters can have a slower chick" {
  expect distinct(brood(long_winged, even_molter).map(chick => Int(chick.pace))) == [2, 3]
}

test "a chick's sheen is within 70 degrees of a parent's" {
  hues = distinct(brood(even_molter, slow_molter).map(chick => Int(chick.hue)))
  expect hues.all(hue => hue is 0..=30 | 90..=230 | 250..=359) and hues.size > 270
}
