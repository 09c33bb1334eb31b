fn adult() -> Plumage { Plumage(molt_order.in_pairs, Feather.grown_on(:enough)) }

test "feathers fall in the inherited order" {
  var plumage = adult()
  for _ in 0..3 { plumage.shed_next() }
  for socket, held in plumage.feathers { expect (held is none) == [6, 13, 5].has(socket) }
  expect plumage.growing_count() == 3
}

test "a hungry week leaves a weak feather, which lasts until its next molt" {
  var plumage = adult()
  plumage.shed_next()
  for meal in [Meal.feast, :lean, :feast] { plumage.grow(meal) }
  for _ in 1..socket_count {
    plumage.shed_next()
    plumage.grow(:feast)
    expect plumage.feathers[6] == Feather { bands: [:feast, :lean, :feast] }
    expect plumage.weak_count() == 1
  }

  plumage.shed_next()
  for _ in 0..3 { plumage.grow(:feast) }
  expect plumage.feathers.all(held => held == Feather.grown_on(:feast))
}

test "hunger does nothing to feathers that are already grown" {
  var plumage = adult()
  plumage.grow(:lean)
  expect plumage == adult()
}

test "a saved plumage that has skipped a turn is refused" {
  saved = json.encode(adult())
  expect json.try_decode<Plumage>(saved) == adult()
  expect json.try_decode<Plumage>(saved.replace(`"turn":0`, `"turn":2`)) is none
}
