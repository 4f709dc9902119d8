// Who owns whom in one month.
import server/store
import ./names { Name }
import ./refusal

pub const max_companies = 2_000
pub const max_levels = 50

pub type Percent = Decimal(4)
pub type Share = Percent where 0 < it <= 100

// A company as a caller lists it. The one at the top has neither a parent nor a share.
pub data Holding { company: Name, parent: Name? = none, share: Share? = none }

// `parent` is a position in the tree, and `share` is how much of this company the parent owns.
pub data Member { name: Name, parent: Size, share: Share }

// The head is at position 0, where it counts as its own parent and whole owner. Every other company
// comes after its parent, so there can be no cycle.
pub type Tree { pub readonly members: List<Member> }
  where members.size >= 1 and every at in 1..members.size { members[at].parent < at }

pub Tree is store.Row

pub fn Tree.new(holdings: [Holding]) -> Tree {
  if holdings.size > max_companies {
    fail refusal.invalid("there are more than {max_companies} companies")
  }

  (head, subsidiaries) = sort_by_parent(holdings)
  var members: List<Member> = [Member { name: head, parent: 0, share: 100 }]
  var level_start = 0
  for _ in 1..max_levels {
    level_end = members.size
    for parent in level_start..level_end {
      for (name, share) in subsidiaries.get(members[parent].name) else [] {
        members.push(Member { name, parent, share })
      }
    }

    level_start = level_end
  }

  placed = Set.of(members.map(member => member.name))
  if holdings.first_where(holding => not placed.has(holding.company)) is some(stray) {
    fail refusal.invalid("{stray.company} isn't under {head}, within {max_levels} levels")
  }

  Tree { members }
}

// Returns the company at the top, and each parent's subsidiaries with its shares of them.
fn sort_by_parent(holdings: [Holding]) -> (Name, Map<Name, List<(Name, Share)>>) {
  var heads = List<Name>(), subsidiaries = Map<Name, List<(Name, Share)>>(), seen = Set<Name>()
  for Holding { company, parent, share } in holdings {
    if not seen.add(company) { fail refusal.invalid("{company} is listed twice") }
    match (parent, share) {
      (none, none) => heads.push(company)
      (some(owner), some(owned)) => subsidiaries.get_or_insert(owner, []).push((company, owned))
      else => fail refusal.invalid("{company} needs both a parent and a share, or neither")
    }
  }

  [head] = heads else fail refusal.invalid("exactly one company must have no parent")
  (head, subsidiaries)
}

// Returns the part of the tree that `head` leads, or none if there's no such company.
pub fn Tree.headed_by(self, head: Name) -> Tree? {
  start = try @members.find_where(member => member.name == head)
  var members: List<Member> = [Member { name: head, parent: 0, share: 100 }]
  var new_positions = Map<Int, Size>()
  new_positions[start] = 0
  for at in start + 1..@members.size {
    parent = new_positions.get(@members[at].parent) else continue
    new_positions[at] = members.size
    members.push(Member { ..@members[at], parent })
  }

  Tree { members }
}

// Whether `company` is `top`, or is owned by it through any chain of parents.
pub spec fn Tree.is_within(self, company: Int, top: Int) -> Bool {
  decreases max(company, 0)
  claim if result { top <= company }

  if company == top { return true }
  0 < company < @members.size and @is_within(@members[company].parent, top)
}

// One of the two is the answer if it owns the other.
pub fn Tree.lowest_shared_parent(self, first: Size, second: Size) -> Size {
  require first < @members.size and second < @members.size

  // The groups that hold both companies are exactly those that hold the result.
  claim every top: Int {
    @is_within(result, top) == (@is_within(first, top) and @is_within(second, top))
  }

  var one = first, other = second
  while one != other {
    invariant every top: Int {
      (@is_within(one, top) and @is_within(other, top))
        == (@is_within(first, top) and @is_within(second, top))
    }

    if one > other { one = @members[one].parent } else { other = @members[other].parent }
  }

  one
}

pub fn Tree.has_within(self, top: Size, company: Size) -> Bool {
  require company < @members.size
  claim result == @is_within(company, top)

  var at = company
  while at > top { at = @members[at].parent }

  at == top
}

// Returns the direct subsidiary of `top` that leads down to `company`.
pub fn Tree.branch_toward(self, top: Size, company: Size) -> Size {
  proved require company < @members.size and company != top and @is_within(company, top)
  claim 0 < result < @members.size and @members[result].parent == top
  claim every branch in 1..@members.size {
    if @members[branch].parent == top { @is_within(company, branch) == (branch == result) }
  }

  var at = company
  while @members[at].parent != top {
    invariant every branch in 1..@members.size {
      if @members[branch].parent == top { @is_within(company, branch) == @is_within(at, branch) }
    }

    at = @members[at].parent
  }

  at
}

pub proof fn is_within_parent(tree: Tree, company: Int, branch: Int) {
  require 0 < branch < tree.members.size and tree.is_within(company, branch)
  decreases max(company, 0)
  claim tree.is_within(company, tree.members[branch].parent)

  if company != branch { is_within_parent(tree, tree.members[company].parent, branch) }
}
