// Putting a production's open additions to its partners afresh, when new terms change their names
// or percentages.
import ./access { Viewer }
import ./addition { Addition }
import ./event { Subject }
import ./fair_additions
import ./possible_terms { check_possible, keep_their_payers, keep_their_performers }
import ./state { State }
import ./terms { Terms }

// Saves the additions that have to be put to these partners afresh. It gives those, and then the
// ones among them that had answers. It first refuses impossible terms, since an approved addition
// can't be put to anyone afresh.
pub fn refit(
  edit db: State,
  manager: Viewer,
  terms: Terms,
  now: Moment,
) -> (List<(Text, Addition)>, List<Subject>) {
  claim if succeeds {
    db.has_only_asked_again(old db, manager.production_id(), now)
  }

  // Each addition then fits the new partners, so the state is valid once they're saved.
  claim if succeeds and (old db).is_valid() { db.would_fit(manager.production_id(), terms) }
  claim if succeeds { keep_their_performers(manager.production, terms) }

  (id, additions) = (manager.production_id(), manager.additions(db))
  check_possible(db, manager, additions, terms)
  asked = put_to_partners(additions, terms, now)
  db.save_asked_again(id, asked, now)
  prove every addition_id: Text {
    if db.addition_at((id, addition_id)) is some(addition) {
      fair_additions.fits_partners(addition, terms.partners)
    }
  }

  cleared = had_answers(asked, additions)
  (asked, cleared)
}

// Gives the additions that have to be put to these partners afresh. The others fit them already.
fn put_to_partners(
  additions: [(Text, Addition)],
  terms: Terms,
  now: Moment,
) -> List<(Text, Addition)> {
  proved require keep_their_payers(additions, terms)
  claim every pair in result {
    pair.1.is_unanswered()
      and now + 72h <= pair.1.proposal.deadline
      and fair_additions.fits_partners(pair.1, terms.partners)
      and any earlier in additions { earlier.0 == pair.0 and earlier.1.status is :open }
  }

  claim every earlier in additions {
    fair_additions.fits_partners(earlier.1, terms.partners)
      or any pair in result { pair.0 == earlier.0 }
  }

  outdated = additions.filter(((_, it)) => it.status is :open and not it.was_put_to(terms))
  outdated.map(((id, it)) => (id, asked_again(it, terms, now)))
}

fn asked_again(take addition: Addition, terms: Terms, now: Moment) -> Addition {
  claim result.is_unanswered() and fair_additions.fits_partners(result, terms.partners)
  claim now + 72h <= result.proposal.deadline

  var asked = addition
  asked.ask_again(terms)
  asked.allow_time_to_answer(now)
  asked
}

// The history leaves out the rest, or each change of the terms would save every open title again.
fn had_answers(asked: [(Text, Addition)], earlier: [(Text, Addition)]) -> List<Subject> {
  var answered = Set<Text>()
  for (id, addition) in earlier {
    if not addition.is_unanswered() { answered.add(id) }
  }

  asked
    .filter(((id, _)) => answered.has(id))
    .map(((id, it)) => Subject { id, title: it.proposal.title })
}
