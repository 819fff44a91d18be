// Passing an open request to someone else in its lab.
import calls { Seen }
import server/backend { ServerZone, Tx }
import server/members { Member }
import ./access
import ./history
import ./request { Key, Request }
import ./requests
import ./rule_terms { opened }
import ./standing { Terms }
import ./state { State }

// `to` is an account's id.
export mutation hand_over(
  edit db: State,
  edit tx: Tx,
  zone: ServerZone,
  seen: Seen<Terms>,
  to: Text,
) {
  spec key = (seen.value.lab, seen.value.number)
  claim if succeeds {
    (old tx).members.get(to) is some(member)
      and not member.disabled
      and not member.invited
      and saved(db, key)?.requester == member.id
  }

  // It hadn't changed hands since the caller saw it.
  claim if succeeds { saved(old db, key)?.hand_overs == seen.value.hand_overs }

  hand_to(edit db, tx, zone, seen, tx.members.get(to))
}

spec fn saved(state: State, key: Key) -> Request? { opened(try state.requests.row(key)) }

// Nothing changes in the line's queue, so there's no call to `reserve.review`.
pub fn hand_to(edit db: State, tx: Tx, zone: ServerZone, seen: Seen<Terms>, account: Member?) {
  case = access.case_to_act_on(db, tx, zone, seen, :hand_over)
  (was, to) = (case.request, access.recipient(db, case, account))
  requests.save(edit db, case.key, Request { ..was, requester: to, hand_overs: was.hand_overs + 1 })
  history.record(edit db, tx, case.key, :handed_over(was.requester, to))
}
