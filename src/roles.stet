// Each account has one role, which is saved as its rank (`user.role`). Whoever joins by themselves
// starts as a newcomer. An export that takes `Staff` in place of `User` is only for kiln masters.
pub type Role = newcomer | stoker | master

// The gap is for roles that are added later, since a saved rank can't change its meaning.
pub table Role.rank(self) -> Int {
  :newcomer => 0
  :stoker   => 1
  :master   => 5
}

pub fn with_rank(rank: Int) -> Role {
  if rank >= Role.master.rank() { return :master }
  if rank >= Role.stoker.rank() { :stoker } else { :newcomer }
}
