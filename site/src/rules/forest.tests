fn perch(tree: Tree, height: Int) -> Perch { Perch { tree, height } }

expect perch(:plum_pine, 15).food(:summer) == 20
expect perch(:plum_pine, 5).food(:winter) == 1
expect Perch.nearest(:yew, 40).height == 17 and Perch.nearest(:yew, -3).height == 5

test "a tree holds one perch" {
  perches = Perches([perch(:larch, 9), perch(:yew, 6), perch(:larch, 12)])
  expect perches.all() == [perch(:yew, 6), perch(:larch, 12)]
  expect perches.food(:spring) == 6 + 9
}

test "with none to spare, the nearest perch moves" {
  var perches = Perches([perch(:yew, 6), perch(:redwood, 7), perch(:nutmeg, 8)])
  perches.place(perch(:cypress, 10))
  expect perches.all() == [perch(:yew, 6), perch(:cypress, 10), perch(:nutmeg, 8)]
  perches.remove(:yew)
  expect perches.spare() == 1 and perches.on(:yew) is none
}
