// The people who use the service, and what each of them may do.
import json { Json }

// `rank` is the number that server/members stores for the role, so never change one. A higher rank
// doesn't include the lower ones: only `may` says what a role can do.
pub table Role | rank: Int {
  contractor   | 0
  forester     | 1
  ecologist    | 2
  council      | 3
  admin        | 4
}

pub Role is Json

// Every rank from the admin's up is an admin's, so a new role can't have one of those.
pub fn role_of(rank: Int) -> Role? {
  if rank > Role.admin.rank { return :admin }
  Role.all.first_where(role => role.rank == rank)
}

// The library lets an admin remove or demote just those of a lower rank. So each new one is ranked
// above everyone who has an account.
pub fn next_admin_rank(ranks_in_use: [Int]) -> Int {
  claim role_of(result) == Role.admin
  claim every rank in ranks_in_use { rank < result }

  highest = ranks_in_use.max() else return Role.admin.rank
  max(highest + 1, Role.admin.rank)
}

// Everyone who is signed in may read whatever isn't listed here. The admin only manages accounts.
pub type Action = govern | supply_ecology | correct_history | plan_work | record_fires | see_reasons

pub table may(role: Role, action: Action) -> Bool {
  :council                            | :govern                             => true
  :ecologist                          | :supply_ecology or :correct_history => true
  :forester                           | :plan_work                          => true
  :forester or :ecologist or :council | :record_fires or :see_reasons       => true
  _                                   | _                                   => false
}

pub fn rank_may(rank: Int, action: Action) -> Bool {
  claim if action is :govern { result == (rank == Role.council.rank) }
  claim if action is :supply_ecology | :correct_history { result == (rank == Role.ecologist.rank) }
  claim if action is :plan_work { result == (rank == Role.forester.rank) }
  claim if rank == Role.contractor.rank or rank >= Role.admin.rank { not result }

  role_of(rank) is some(role) and may(role, action)
}
