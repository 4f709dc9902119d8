import ./ownership { Holding, Share }

// The stakes down a chain of companies, each of which owns the next.
fn stakes_down(shares: [Share]) -> List<Text> {
  var holdings: List<Holding> = [Holding { company: "c0" }]
  for at, share in shares {
    holdings.push(Holding { company: "c{at + 1}", parent: "c{at}", share })
  }

  stakes = Stakes(Tree(holdings))
  List.filled_by(holdings.size, at => stakes.percent_text(at))
}

test "shares multiply down a chain, and nothing is rounded" {
  expect stakes_down([]) == ["100"]
  expect stakes_down([100, 80, 60]) == ["100", "100", "80", "48"]
  expect stakes_down([33.3333, 33.3333]) == ["100", "33.3333", "11.1110888889"]
  expect stakes_down(List.filled(49, Share(0.0001)))[49] == "0.{"0".repeat(291)}1"
}
