// Each account has one role, which is saved as its rank (`user.role`). An export that takes `Staff`
// in place of `User` refuses dealers.

pub table Role | label: Str {
  dealer       | "Dealer"
  hand         | "Farm hand"
  keeper       | "Keeper"
}

// The gap is for roles that are added later, since a saved rank can't change its meaning.
pub table Role.rank(self) -> Int {
  :dealer => 0
  :hand   => 1
  :keeper => 5
}

pub fn with_rank(rank: Int) -> Role {
  if rank >= Role.keeper.rank() {
    :keeper
  } else if rank >= Role.hand.rank() {
    :hand
  } else {
    :dealer
  }
}
