// Passing an open request to someone else in its lab.
import calls { Seen }
import server/backend { ServerZone, Tx }
import server/members { Member }
import ./access
import ./history
import ./request { Request }
import ./requests
import ./standing { Terms }
import ./state { State }

// `to` is an account's id.
export mutation hand_over(
  edit db: State,
  edit tx: Tx,
  zone: ServerZone,
  seen: Seen<Terms>,
  to: Text,
) {
  hand_to(edit db, tx, zone, seen, tx.members.get(to))
}

// Nothing changes in the line's queue, so there's no call to `reserve.review`.
pub fn hand_to(edit db: State, tx: Tx, zone: ServerZone, seen: Seen<Terms>, account: Member?) {
  case = access.case_to_act_on(db, tx, zone, seen, :hand_over)
  (was, to) = (case.request, access.recipient(db, case, account))
  requests.save(edit db, case.key, Request { ..was, requester: to, hand_overs: was.hand_overs + 1 })
  history.record(edit db, tx, case.key, :handed_over(was.requester, to))
}
