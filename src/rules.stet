// The tests behind `State.rules`. Each compares a row as it `was` with the row as it is `now`, and
// none calls the code that makes the change, so that one slip can't be in both.
import ./addition { Addition }

pub fn changes_only_answers(was: Addition?, now: Addition?) -> Bool {
  (some(earlier), some(later)) = (was, now) else return false
  earlier.proposal == later.proposal
    and earlier.status == later.status
    and earlier.ballot == later.ballot
}
