// A representative's answer to an addition.
import calls { Seen }
import server/backend { Tx, User }
import ../share/money { Cents }
import ./access
import ./access { Viewer }
import ./addition { Addition, Answer, Reply }
import ./division
import ./event { PublicAnswer }
import ./fair_additions
import ./state { State }

// What a representative was asked, and what they had answered. The page sends this back with their
// reply, so that a reply to an old price, one for a company that they no longer represent, or a
// slow one that they've since replaced, doesn't count.
pub data Question {
  production_id: Text,
  addition_id: Text,
  partner_id: Int,
  ballot: Int,
  title: Text,
  details: Text,
  price: Cents,
  reply: Reply?,
  answered_at: Moment?,
}

// The shares help them to choose a limit. The second leaves out the companies that have declined.
pub data Ballot {
  question: Question,
  may_answer: Bool,
  share_among_all: Cents,
  share_among_willing: Cents,
}

// This is none for someone who has no company to answer for.
export query ballot(user: User, db: State, production_id: Text, id: Text) -> Ballot? {
  viewer = access.viewer(db, user, production_id)
  addition = viewer.addition(db, id)
  position = try viewer.position_in(addition)
  Ballot {
    question: Question(viewer, id, addition, position),
    may_answer: viewer.may_replace(addition.stakes[position]),
    share_among_all: share_if_backing(addition, position, counts_decliners: true),
    share_among_willing: share_if_backing(addition, position, counts_decliners: false),
  }
}

export mutation give(edit db: State, edit tx: Tx, seen: Seen<Question>, reply: Reply) {
  (production_id, id) = (seen.value.production_id, seen.value.addition_id)
  viewer = access.representative(db, tx, production_id)
  var addition = viewer.addition(db, id)
  addition.check_open()
  position = viewer.position_in(addition) else panic("an open addition has every partner")
  seen.check_unchanged(
    Question(viewer, id, addition, position),
    message: "This has changed since you saw it, so your answer wasn't saved. Check it, and answer again.",
  )

  if not viewer.may_replace(addition.stakes[position]) {
    fail calls.forbidden("Your company has declined this, and only whoever did so can change that.")
  }

  spec was = addition
  addition.stakes[position].answer = Answer { reply, user_id: tx.user_id, at: tx.now }
  prove fair_additions.respects_answers(
    was,
    addition,
    viewer.production,
    tx.user_id,
    db.address_of(tx.user_id),
  )
  prove fair_additions.gives_notice(was, addition, tx.now)
  prove if fair_additions.fits_partners(was, viewer.production.terms.partners) {
    fair_additions.fits_partners(addition, viewer.production.terms.partners)
  }

  made_known = PublicAnswer {
    company: addition.stakes[position].company,
    is_backing: reply.choice is :back(_),
    comment: reply.comment,
  }

  db.save_addition(edit tx, production_id, id, addition, :answered(made_known))
}

fn Question.new(viewer: Viewer, id: Str, addition: Addition, position: Int) -> Question {
  stake = addition.stakes[position]
  Question {
    production_id: viewer.production_id(),
    addition_id: id,
    partner_id: stake.partner_id,
    ballot: addition.ballot,
    title: addition.proposal.title,
    details: addition.proposal.details,
    price: addition.proposal.price.cents,
    reply: viewer.own_reply(stake),
    answered_at: stake.answer?.at,
  }
}

fn share_if_backing(addition: Addition, position: Int, counts_decliners: Bool = true) -> Cents {
  weights: List<division.Weight> = List.filled_by(addition.stakes.size, i => {
    stake = addition.stakes[i]
    if counts_decliners or i == position or not stake.has_declined() {
      stake.percent.units
    } else {
      0
    }
  })

  division.split(addition.proposal.price.cents, weights)[position]
}
