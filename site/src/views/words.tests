import ../rules/molt_order { MoltOrder }
import ../rules/plumage { Plumage }

fn trim_without(gaps: [Socket]) -> Text {
  order = MoltOrder {
    sockets: gaps + molt_order.in_pairs.sockets.filter(socket => not gaps.has(socket)),
  }

  var plumage = Plumage(order, Feather.grown_on(:feast))
  for _ in gaps { plumage.shed_next() }
  trim(Wings(plumage, 100))
}

test "an animal is said to lean toward its gaps" {
  expect trim_without([]) == "level"
  expect trim_without([6]) == "rolls left" and trim_without([13]) == "rolls right"
  expect trim_without([6, 13]) == "nose drops" and trim_without([18, 23]) == "tail sags"
}
