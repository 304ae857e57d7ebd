// Each account has one role, which is saved as its rank (`user.role`). An export that takes `Staff`
// in place of `User` refuses anyone who isn't a registrar.

pub type Role = member | registrar

// The gap is for roles that are added later, since a saved rank can't change its meaning.
pub table Role.rank(self) -> Int {
  :member    => 0
  :registrar => 5
}

pub fn is_registrar(rank: Int) -> Bool { rank >= Role.registrar.rank() }

claim every role: Role { is_registrar(role.rank()) == (role == :registrar) }
