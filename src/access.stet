// Who may do what. Everyone who is signed in may read everything about the factory.
import error
import json { Json }
import server/saved_state { Tx }

// An account stores its role's `number`, so those can't change. The admin's is the highest, since
// the server takes every role from `staff_role` up to be staff.
pub table Role | number: Int {
  operator     | 0
  engineer     | 1
  supervisor   | 2
  admin        | 3
}

pub Role is Json

pub type Action =
  | add_line
  | draft
  | release
  | build
  | rework
  | cancel
  | waive
  | scrap
  | manage_accounts

table may(role: Role, action: Action) -> Bool {
  :operator   | :build              => true
  :engineer   | :add_line or :draft => true
  :supervisor | :release or :build or :rework or :cancel or :waive or :scrap => true
  :admin      | :manage_accounts    => true
  _           | _                   => false
}

// No role can put its own instructions on the line.
claim every role: Role { not (may(role, :draft) and may(role, :release)) }

// Whether the person who is making this change may take the action.
pub fn allows(tx: Tx, action: Action) -> Bool {
  claim if action is :draft {
    result == (tx.user_id != "" and tx.role == Role.engineer.number)
  }

  claim if action is :release | :cancel | :waive {
    result == (tx.user_id != "" and tx.role == Role.supervisor.number)
  }

  tx.user_id != "" and Role.all.any(role => role.number == tx.role and may(role, action))
}

pub fn permit(tx: Tx, action: Action) {
  if not allows(tx, action) {
    fail error.forbidden("Your role can't do that.", code: "not_allowed")
  }
}
