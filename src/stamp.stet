import json { Json }
import server/saved_state { Tx }

// Who did something, and when. An account is never removed or renamed, so its name identifies it.
pub data Stamp { by: Text, at: Moment }
pub Stamp is Json

pub fn Stamp.new(tx: Tx) -> Stamp {
  member = tx.members.get(tx.user_id) else panic("only a member's changes are stamped")
  Stamp { by: member.name, at: tx.now }
}
