// Each account has one role, which is saved as its rank (`user.role`).

pub type Role = operator | engineer | supervisor

// The gap is for roles that are added later, since a saved rank can't change its meaning.
pub table Role.rank(self) -> Int {
  :operator   => 0
  :engineer   => 1
  :supervisor => 5
}

pub fn with_rank(rank: Int) -> Role {
  if rank >= Role.supervisor.rank() { return :supervisor }
  if rank >= Role.engineer.rank() { :engineer } else { :operator }
}

claim every role: Role { with_rank(role.rank()) == role }

// Giving orders includes listing equipment. Working shifts is logging levels and acknowledging.
pub type Duty = give_orders | work_shifts | review_shifts | manage_people

pub table Role.may(self, duty: Duty) -> Bool {
  :supervisor | _                              => true
  :engineer   | :give_orders or :review_shifts => true
  :operator   | :work_shifts                   => true
  _           | _                              => false
}

claim every duty: Duty { Role.operator.may(duty) == (duty == :work_shifts) }

claim every duty: Duty {
  Role.engineer.may(duty) == (duty is :give_orders | :review_shifts)
}

claim every duty: Duty { Role.supervisor.may(duty) }
