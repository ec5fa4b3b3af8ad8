// The order in which the companies perform the production.
import calls
import server/backend { Tx, User }
import ./access
import ./event { NamedTurn }
import ./quotas { Quota }
import ./state { State }
import ./terms { Terms }
import ./turn { Turn }

// The earliest comes first.
export query list(user: User, db: State, production_id: Text) -> List<NamedTurn> {
  production = access.viewer(db, user, production_id).production
  production.turns.map(turn => named(production.terms, turn))
}

export mutation add(edit db: State, edit tx: Tx, production_id: Text, turn: Turn) {
  var production = copy access.manager(db, tx, production_id).production
  Quota.turns.check_room(production.turns.size)
  if production.terms.partner_with_id(turn.partner_id) is none {
    fail calls.invalid("That company is no longer a partner.")
  }

  if production.turns.first_where(other => other.overlaps(turn)) is some(clash) {
    company = named(production.terms, clash).company
    fail calls.invalid(
      "{company} already has the production from {clash.first_day} to {clash.last_day}."
    )
  }

  production.turns.insert(production.turns.count(other => other.first_day < turn.first_day), turn)
  db.save_production(edit tx, production_id, production, :added_turn(named(production.terms, turn)))
}

// This takes the whole turn, so that it can't remove another that has since taken those days.
export mutation remove(edit db: State, edit tx: Tx, production_id: Text, turn: Turn) {
  var production = copy access.manager(db, tx, production_id).production
  position =
    production.turns.find(turn) else fail calls.invalid("That turn has already been removed.")
  _ = production.turns.remove(position)
  db.save_production(
    edit tx,
    production_id,
    production,
    :removed_turn(named(production.terms, turn)),
  )
}

fn named(terms: Terms, turn: Turn) -> NamedTurn {
  partner =
    terms.partner_with_id(turn.partner_id) else panic("a company that has a turn can't be removed")
  NamedTurn { company: partner.name, turn }
}
