// Who may see and do what. Queries and mutations ask here, and don't test the caller themselves.
import calls
import server/backend { Tx, User }
import ./roles { Role }

// Whoever is asking. Only this module can make one, so an export can't ask as someone else.
pub check Viewer { pub readonly id: Text, pub readonly role: Role }

pub fn viewer(user: User) -> Viewer { Viewer { id: user.id, role: roles.with_rank(user.role) } }

// A mutation gets its caller from the transaction, since that's who `State.rules` judges.
pub fn actor(tx: Tx) -> Viewer { Viewer { id: tx.user_id, role: roles.with_rank(tx.role) } }

pub table Duty   | refusal: Str {
  curate         | "Only a curator can do that."
  see_stock_work | "Only a curator or a greenhouse manager can see that."
  manage_people  | "Only an admin can do that."
}

table has_duty(role: Role, duty: Duty) -> Bool {
  :curator                | :curate         => true
  :curator or :greenhouse | :see_stock_work => true
  :admin                  | :manage_people  => true
  _                       | _               => false
}

pub fn Viewer.may(self, duty: Duty) -> Bool { has_duty(@role, duty) }

pub fn Viewer.permit(self, duty: Duty) {
  if not @may(duty) { fail calls.forbidden(duty.refusal) }
}
