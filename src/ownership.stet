// Who owns whom in one month.
import server/store
import ./names { Name }
import ./refusal

pub const max_companies = 2_000
pub const max_levels = 50

pub type Percent = Decimal(4)
pub type Share = Percent where 0 < it <= 100

// A company as a caller lists it. The one at the top has neither a parent nor a share.
pub data Holding { company: Name, parent: Name? = none, share: Share? = none }

// `parent` is a position in the tree, and `share` is how much of this company the parent owns.
pub data Member { name: Name, parent: Size, share: Share }

// The head is at position 0, where it counts as its own parent and whole owner. Every other company
// comes after its parent, so there can be no cycle.
pub type Tree { pub readonly members: List<Member> }
  where members.size >= 1 and every at in 1..members.size { members[at].parent < at }

pub Tree is store.Row

pub data SavedTree { members: List<Member> }
  where members.size >= 1 and every at in 1..members.size { members[at].parent < at }

// As with Figures, a tree mustn't take more memory for having been read from disk.
pub Tree is StandIn {
  fn stand_in(self) -> SavedTree { SavedTree { members: @members } }

  fn from_stand_in(take saved: SavedTree) -> Tree? {
    saved.members.shrink_to_fit()
    Tree { members: take saved.members }
  }
}

pub fn Tree.new(holdings: [Holding]) -> Tree {
  // **The tree.** It has just the companies that were listed, each once, with its parent and share.
  claim if succeeds {
    result.has_distinct_names()
      and are_listed(result.members, holdings)
      and every holding in holdings { result.has(holding.company) }
  }

  if holdings.size > max_companies {
    fail refusal.invalid("there are more than {max_companies} companies")
  }

  (head, subsidiaries) = sort_by_parent(holdings)
  var members: List<Member> = [Member { name: head, parent: 0, share: 100 }]
  var level_start = 0
  for _ in 1..max_levels {
    invariant level_start <= members.size and is_placed_before(members, holdings, level_start)

    level_end = members.size
    for parent in level_start..level_end {
      invariant level_end <= members.size and is_placed_before(members, holdings, parent)

      spec owner = members[parent].name
      spec owned = subsidiaries.get(owner) else []
      for done, (name, share) in subsidiaries.get(members[parent].name) else [] {
        invariant level_end <= members.size
          and members[parent].name == owner
          and is_placed_before(members, holdings, parent + 1)
        invariant every at in 1..members.size {
          if members[at].parent == parent {
            any earlier in 0..done { owned[earlier].0 == members[at].name }
          }
        }

        prove every member in members { member.name != name }
        members.push(Member { name, parent, share })
      }
    }

    level_start = level_end
  }

  placed = Set.of(members.map(member => member.name))
  if holdings.first_where(holding => not placed.has(holding.company)) is some(stray) {
    fail refusal.invalid("{stray.company} isn't under {head}, within {max_levels} levels")
  }

  Tree { members }
}

pub spec fn Tree.has_distinct_names(self) -> Bool { @members.all_distinct(member => member.name) }

// A tree on its way to being saved. The claim isn't on Tree itself, since the store would then
// compare every pair of names each time that it read one.
pub type CheckedTree { pub readonly tree: Frozen<Tree> }
  claim @tree.has_distinct_names()

pub fn CheckedTree.new(holdings: [Holding]) -> CheckedTree {
  CheckedTree { tree: Frozen.of(Tree(holdings)) }
}

// Whether a holding says just this about the company.
pub spec fn is_listed(holdings: [Holding], company: Name, parent: Name?, share: Share?) -> Bool {
  any holding in holdings {
    holding.company == company and holding.parent == parent and holding.share == share
  }
}

// Whether each member has the parent and the share that a holding gives it.
pub spec fn are_listed(members: [Member], holdings: [Holding]) -> Bool {
  members.size >= 1
    and is_listed(holdings, members[0].name, none, none)
    and every at in 1..members.size {
      members[at].parent < at
        and is_listed(
          holdings,
          members[at].name,
          members[members[at].parent].name,
          members[at].share,
        )
    }
}

// Describes a tree that's being built, in which only the companies before `end` have subsidiaries.
spec fn is_placed_before(members: [Member], holdings: [Holding], end: Int) -> Bool {
  are_listed(members, holdings)
    and members.all_distinct(member => member.name)
    and every at in 1..members.size { members[at].parent < end }
}

// Returns the company at the top, and each parent's subsidiaries with its shares of them.
fn sort_by_parent(holdings: [Holding]) -> (Name, Map<Name, List<(Name, Share)>>) {
  claim if succeeds {
    holdings.all_distinct(holding => holding.company)
      and is_listed(holdings, result.0, none, none)
      and are_sorted_from(result.1, holdings)
  }

  var heads = List<Name>(), subsidiaries = Map<Name, List<(Name, Share)>>(), seen = Set<Name>()
  for done, Holding { company, parent, share } in holdings {
    invariant every holding in holdings[..done] { seen.has(holding.company) }
    invariant holdings[..done].all_distinct(holding => holding.company)
    invariant are_sorted_from(subsidiaries, holdings)
    invariant every _, owned in subsidiaries {
      every (name, _) in owned { seen.has(name) }
    }

    if not seen.add(company) { fail refusal.invalid("{company} is listed twice") }
    match (parent, share) {
      (none, none) => heads.push(company)
      (some(owner), some(owned)) => subsidiaries.get_or_insert(owner, []).push((company, owned))
      else => fail refusal.invalid("{company} needs both a parent and a share, or neither")
    }
  }

  [head] = heads else fail refusal.invalid("exactly one company must have no parent")
  (head, subsidiaries)
}

spec fn are_sorted_from(subsidiaries: Map<Name, List<(Name, Share)>>, holdings: [Holding]) -> Bool {
  every owner, owned in subsidiaries {
    owned.all_distinct(((name, _)) => name)
      and every (name, share) in owned { is_listed(holdings, name, owner, share) }
  }
}

// Returns the part of the tree that `head` leads, or none if there's no such company.
pub fn Tree.headed_by(self, head: Name) -> Tree? {
  claim (result is not none) == @has(head)
  claim if result is some(group) and @has_distinct_names() { group.has_distinct_names() }
  claim if result is some(group) { group.members[0].name == head }

  // **Subgroups.** It has just the companies under the head, in their order, and each keeps its
  // parent and its share.
  claim if result is some(group)
      and @members.find_where(member => member.name == head) is some(top) {
    @is_copied_to(group.members, @positions_within(top, @members.size))
  }

  start = try @members.find_where(member => member.name == head)
  var members: List<Member> = [Member { name: head, parent: 0, share: 100 }]
  var new_positions = Map<Int, Size>()
  new_positions[start] = 0
  for at in start + 1..@members.size {
    spec kept = @positions_within(start, at)

    invariant kept.size >= 1 and kept[0] == start
    invariant @is_copied_to(members, kept)
    invariant every earlier: Int {
      new_positions.has(earlier) == (earlier < at and @is_within(earlier, start))
    }

    invariant every earlier, position in new_positions {
      position < kept.size and kept[position] == earlier
    }

    parent = new_positions.get(@members[at].parent) else continue
    new_positions[at] = members.size
    members.push(Member { ..@members[at], parent })
  }

  Tree { members }
}

pub spec fn Tree.has(self, company: Name) -> Bool {
  any member in @members { member.name == company }
}

// The positions before `end` of `top` and all that's under it.
pub spec fn Tree.positions_within(self, top: Int, end: Int) -> [Int] {
  range_list(0, end).filter(at => @is_within(at, top))
}

// Whether `copies` are the companies at the positions `kept`, with the same parents and shares.
pub spec fn Tree.is_copied_to(self, copies: [Member], kept: [Int]) -> Bool {
  copies.size == kept.size and every at, copied in copies {
    @members.get(kept[at]) is some(original)
      and copied.name == original.name
      and (at == 0
        or (copied.share == original.share
          and copied.parent < at
          and kept[copied.parent] == original.parent))
  }
}

// Whether `company` is `top`, or is owned by it through any chain of parents.
pub spec fn Tree.is_within(self, company: Int, top: Int) -> Bool {
  decreases max(company, 0)
  claim if result { top <= company }

  if company == top { return true }
  0 < company < @members.size and @is_within(@members[company].parent, top)
}

// What `lowest_shared_parent` returns, for claims about sums.
pub spec fn Tree.meeting_point(self, first: Size, second: Size) -> Size {
  decreases first + second
  claim result <= min(first, second)
  claim if first < @members.size and second < @members.size {
    every top: Int {
      @is_within(result, top) == (@is_within(first, top) and @is_within(second, top))
    }
  }

  if first == second or max(first, second) >= @members.size { return min(first, second) }
  if first > second {
    @meeting_point(@members[first].parent, second)
  } else {
    @meeting_point(first, @members[second].parent)
  }
}

// One of the two is the answer if it owns the other.
pub fn Tree.lowest_shared_parent(self, first: Size, second: Size) -> Size {
  require first < @members.size and second < @members.size

  // The groups that hold both companies are exactly those that hold the result.
  claim every top: Int {
    @is_within(result, top) == (@is_within(first, top) and @is_within(second, top))
  }

  claim result == @meeting_point(first, second)

  var one = first, other = second
  while one != other {
    invariant @meeting_point(one, other) == @meeting_point(first, second)
    invariant every top: Int {
      (@is_within(one, top) and @is_within(other, top))
        == (@is_within(first, top) and @is_within(second, top))
    }

    if one > other { one = @members[one].parent } else { other = @members[other].parent }
  }

  one
}

pub fn Tree.has_within(self, top: Size, company: Size) -> Bool {
  require company < @members.size
  claim result == @is_within(company, top)
  claim terminates
  claim never panics

  var at = company
  while at > top { at = @members[at].parent }

  at == top
}

// Returns the direct subsidiary of `top` that leads down to `company`.
pub fn Tree.branch_toward(self, top: Size, company: Size) -> Size {
  proved require company < @members.size and company != top and @is_within(company, top)
  claim terminates
  claim never panics
  claim 0 < result < @members.size and @members[result].parent == top
  claim every branch in 1..@members.size {
    if @members[branch].parent == top { @is_within(company, branch) == (branch == result) }
  }

  var at = company
  while @members[at].parent != top {
    invariant every branch in 1..@members.size {
      if @members[branch].parent == top { @is_within(company, branch) == @is_within(at, branch) }
    }

    at = @members[at].parent
  }

  at
}

pub proof fn is_within_parent(tree: Tree, company: Int, branch: Int) {
  require 0 < branch < tree.members.size and tree.is_within(company, branch)
  decreases max(company, 0)
  claim tree.is_within(company, tree.members[branch].parent)

  if company != branch { is_within_parent(tree, tree.members[company].parent, branch) }
}

pub proof fn is_within_chain(tree: Tree, company: Int, top: Int) {
  decreases max(company, 0)
  claim every middle: Int {
    if tree.is_within(company, middle) and tree.is_within(middle, top) {
      tree.is_within(company, top)
    }
  }

  if 0 < company < tree.members.size { is_within_chain(tree, tree.members[company].parent, top) }
}

pub proof fn nothing_is_under_a_leaf(tree: Tree, company: Int, leaf: Int) {
  require every member in tree.members { member.parent != leaf }
  decreases max(company, 0)
  claim tree.is_within(company, leaf) == (company == leaf)

  if 0 < company < tree.members.size {
    nothing_is_under_a_leaf(tree, tree.members[company].parent, leaf)
  }
}

pub proof fn the_top_leads_everyone(tree: Tree, company: Name) {
  claim tree.headed_by(tree.members[0].name) is some(group)
    and group.has(company) == tree.has(company)

  prove every at in 0..tree.members.size { tree.is_within(at, 0) }
}
