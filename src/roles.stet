// Each account has one role, which is saved as its rank (`user.role`). An export that takes `Staff`
// in place of `User` refuses anyone but a lead founder.

pub type Role = observer | founder | lead

// The gap is for roles that are added later, since a saved rank can't change its meaning.
pub table Role.rank(self) -> Int {
  :observer => 0
  :founder  => 1
  :lead     => 5
}

pub fn is_founder(rank: Int) -> Bool {
  claim result == (rank >= 1)

  rank >= Role.founder.rank()
}

pub fn is_lead(rank: Int) -> Bool {
  claim result == (rank >= 5)

  rank >= Role.lead.rank()
}

pub fn with_rank(rank: Int) -> Role {
  if is_lead(rank) { :lead } else if is_founder(rank) { :founder } else { :observer }
}
