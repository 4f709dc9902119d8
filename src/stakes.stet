// How much of each company belongs to the owners of the group's head.
import big { Integer }
import ./ownership { Tree }
import ./rounding

const hundred_percent = 1_000_000  // in a Share's units

// Whose part of a result to count.
pub type Owners = all | group | outside

// A company's stake is `owned[company] / owned[0]`. That's exact, however long its chain of
// parents.
pub type Stakes { pub readonly owned: List<Integer> }
  claim @owned.size >= 1

  // Nobody's part of a company is negative, or more than the whole.
  claim every stake in @owned { 0 < stake.value() <= @owned[0].value() }

pub fn Stakes.new(tree: Tree) -> Stakes {
  // **Stakes.** The stake in a company is the stake in its parent, times the parent's share of it.
  claim result.owned.size == tree.members.size
  claim every at in 1..tree.members.size { follows_parent(result.owned, tree, at) }

  var owned: List<Integer> = [Integer.from_int(1)]
  for next in 1..tree.members.size {
    invariant owned.size == next
    invariant every stake in owned { 0 < stake.value() <= owned[0].value() }
    invariant every at in 1..next { follows_parent(owned, tree, at) }

    member = tree.members[next]
    product = owned[member.parent].mul_int(member.share.units)
    division = product.div_rem_floor(Integer.from_int(hundred_percent)) else panic("that isn't 0")
    if division.remainder.is_zero() {
      owned.push(division.quotient)
    } else {
      // The stakes need a finer scale. That happens at most once for each level of the tree.
      owned = owned.map(stake => stake.mul_int(hundred_percent))
      owned.push(product)
    }
  }

  Stakes { owned }
}

spec fn follows_parent(owned: [Integer], tree: Tree, at: Int) -> Bool {
  0 < at < owned.size
    and at < tree.members.size
    and owned[at].value() * 1_000_000
      == owned[tree.members[at].parent].value() * tree.members[at].share.units
}

// What each `weight` is a fraction of.
pub fn Stakes.whole(self) -> Integer {
  claim result.value() == @owned[0].value() and result.value() > 0

  @owned[0]
}

// How much of a company's result counts for these owners.
pub fn Stakes.weight(self, company: Size, owners: Owners) -> Integer {
  require company < @owned.size
  claim 0 <= result.value() <= @owned[0].value()
  claim result.value() == @held_by(company, owners)

  match owners {
    :all => @whole()
    :group => @owned[company]
    :outside => @whole().sub(@owned[company])
  }
}

// The same, for claims about sums.
pub spec fn Stakes.held_by(self, company: Int, owners: Owners) -> Int {
  stake = @owned.get(company) else return 0
  match owners {
    :all => @owned[0].value()
    :group => stake.value()
    :outside => @owned[0].value() - stake.value()
  }
}

// The group's stake as an exact percentage, such as "48" or "33.3333".
pub fn Stakes.percent_text(self, company: Size) -> Text {
  // The whole is a power of ten.
  places = @whole().decimal().size - 1
  rounding.decimal_text(@owned[company].mul_int(100), places).without_trailing_zeros()
}
