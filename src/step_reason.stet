// The reason that a request's page gives for its greenhouse step. The request or its packet may
// have changed since it gained the step, so only the cause comes from its history, and the figures
// are today's.
import ../share/packet { Seeds }
import ./access { Viewer }
import ./history
import ./history_words { cause_clause, dip_sentence, hold_clause, result_clause, shortfall }
import ./request { Cause }
import ./standing { Case }
import ./state { State }
import ./test_results

// The living seeds that a request would leave, and the reserve that those are judged by.
data Figures { left: Int, reserve: Int }

// It's none if the request doesn't dip. While a test holds it, that test is the cause that matters.
pub fn of(db: State, viewer: Viewer, case: Case) -> Text? {
  if not case.dips() { return none }
  told = access.events(db, viewer, case.key).map(event => event.what)
  if history.has_hold(db.events, case.key)
      and told.last_where(what => what is :held(_, _)) is some(:held(cause, _)) {
    return for_hold(db, case, cause)
  }

  some(:step_added(cause, left, reserve)) = told.last_where(what => what is :step_added(_, _, _))
    else panic("a request that dips has a reason in its history")
  when_added = Figures { left, reserve }
  match cause {
    :quantity(asked) => for_quantity(case, asked, when_added)
    _ if is_struck_out(db, case, cause) => for_struck_test(case, "added this step")
    else => for_change_to_line(case, cause, when_added)
  }
}

fn for_hold(db: State, case: Case, cause: Cause) -> Text {
  if is_struck_out(db, case, cause) { return for_struck_test(case, "put this request on hold") }
  "{hold_clause(cause)}, which put this request on hold. It would now {shortfall_today(case)}."
}

fn for_struck_test(case: Case, deed: Str) -> Text {
  latest = result_clause(case.packet.germination)
  "The test that {deed} has been struck out. {latest}, and the request would now {shortfall_today(case)}."
}

// `asked` is the quantity that added the step. A newer one takes its place as the cause, so the
// line is unchanged if the old quantity would still leave the same figures.
fn for_quantity(case: Case, asked: Seeds, when_added: Figures) -> Text {
  cause: Cause = :quantity(case.request.seeds)
  if figures_today(case, asked) == when_added {
    return dip_sentence(cause, case.left(), case.packet.reserve)
  }

  "{cause_clause(cause)}, and the line has changed since this step was added. The request would now {shortfall_today(case)}."
}

// A cause only answers for today's figures if nothing else has moved them.
fn for_change_to_line(case: Case, cause: Cause, when_added: Figures) -> Text {
  if figures_today(case, case.request.seeds) == when_added {
    return dip_sentence(cause, case.left(), case.packet.reserve)
  }

  "{cause_clause(cause)}, which added this step. The request would now {shortfall_today(case)}."
}

fn figures_today(case: Case, seeds: Seeds) -> Figures {
  Figures { left: case.packet.left_after(case.ahead + seeds), reserve: case.packet.reserve }
}

fn shortfall_today(case: Case) -> Text { shortfall(case.left(), case.packet.reserve) }

// Whether the cause is a result that no longer counts.
fn is_struck_out(db: State, case: Case, cause: Cause) -> Bool {
  :germination(result) | :harvest(result) | :strike_out(result) = cause else return false
  not test_results.standing(db, case.request.line).any(it => it.germination == result)
}
