fn top(company: Name) -> Holding { Holding { company } }

fn under(parent: Name, company: Name) -> Holding { Holding { company, parent, share: 60 } }

fn problem_with(holdings: [Holding]) -> Text {
  _ = Tree(holdings) catch e { return e.message }
  "none"
}

fn sample() -> Tree {
  Tree([under("eu", "de"), under("hq", "eu"), under("hq", "us"), top("hq"), under("eu", "fr")])
}

fn Tree.names(self) -> Text { @members.map(member => Text(member.name)).join(" ") }

test "companies may be listed in any order, and a subgroup has only its own" {
  expect sample().names() == "hq eu us de fr"
  expect sample().headed_by("eu")?.names() == "eu de fr"
  expect sample().headed_by("us")?.names() == "us"
  expect sample().headed_by("uk") is none
}

test "the lowest shared parent may be one of the two" {
  (hq, eu, us, de, fr) = (0, 1, 2, 3, 4)
  expect sample().lowest_shared_parent(de, fr) == eu
  expect sample().lowest_shared_parent(de, us) == hq
  expect sample().lowest_shared_parent(eu, fr) == eu
}

test "what isn't one tree is refused" {
  expect problem_with([]) == "exactly one company must have no parent"
  expect problem_with([top("a"), top("b")]) == "exactly one company must have no parent"
  expect problem_with([top("a"), under("a", "b"), under("a", "b")]) == "b is listed twice"
  expect problem_with([top("a"), under("x", "b")]).starts_with("b isn't under a")
  expect problem_with([top("a"), under("b", "b")]).starts_with("b isn't under a")
  expect problem_with([top("a"), under("c", "b"), under("b", "c")]).starts_with("b isn't under a")
  expect problem_with([top("a"), Holding { company: "b", parent: "a" }])
    == "b needs both a parent and a share, or neither"
}

test "a tree may have 50 levels and 2,000 companies, and no more" {
  chain = [top("c0")] + List.filled_by(50, i => under("c{i}", "c{i + 1}"))
  expect problem_with(chain[..50]) == "none"
  expect problem_with(chain) == "c50 isn't under c0, within 50 levels"

  wide = [top("hq")] + List.filled_by(2_000, i => under("hq", "c{i}"))
  expect problem_with(wide[..2_000]) == "none"
  expect problem_with(wide) == "there are more than 2000 companies"
}
