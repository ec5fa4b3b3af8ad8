// These tests break each rule in `State.rules` on purpose. The mutations never do, so nothing else
// would notice if a rule were weakened or removed.
import ./samples { address, proposal, swan_lake }

fn managed_by(manager_id: Str) -> Private<Production> {
  Private("swan", Production { manager_id, terms: swan_lake() })
}

fn tutus() -> Addition { Addition(proposal("Tutus", 8000), swan_lake()) }

// Mia manages Swan Lake. Each user's id is their name.
fn sample_state() -> State {
  var sample = State {}
  for id in ["mia", "ann", "bo", "cy"] { sample.addresses.put(id, address(id)) }
  sample.productions.put("swan", managed_by("mia"))
  sample.put_addition("swan", "tutus", tutus())
  sample
}

// Returns the name of the first rule that this edit breaks.
fn broken_rule(user_id: Str, role: Int = 0, make_edit: fn(edit State)) -> Text? {
  before = sample_state()
  var after = copy before, tx = saved_state.fake_tx(user_id, Moment.epoch(), role)
  make_edit(edit after)
  saved_state.run_rules(before, after, edit tx)
  tx.broken_rule.map(rule => "{rule.text()}")
}

test "only staff can set someone else's name" {
  expect broken_rule("ann", db => db.names.put("ann", "Ann")) is none
  expect broken_rule("bo", db => db.names.put("ann", "Ann")) is not none
  expect broken_rule("bo", Role.staff.rank(), db => db.names.put("ann", "Ann")) is none
}

test "nobody can take a representative's address" {
  expect broken_rule("mal", db => db.addresses.put("mal", address("ann")))
    == "someone's address is the one that they sign in with"
}

test "only its manager can change a production" {
  rule = "only its manager can change a production"
  expect broken_rule("ann", db => db.productions.put("swan", managed_by("ann"))) == rule
  expect broken_rule("mia", db => db.productions.put("swan", managed_by("ann"))) == rule
  expect broken_rule("ann", db => db.productions.remove("swan")) == rule
}

test "only the manager can propose, edit or decide on an addition" {
  rule = "only the manager can propose, edit or decide on an addition"
  expect broken_rule("mia", db => db.put_addition("swan", "more", tutus())) is none
  expect broken_rule("ann", db => db.put_addition("swan", "more", tutus())) == rule
  changed = each(
    Addition { ..tutus(), proposal: proposal("Tiaras", 8000) },
    Addition { ..tutus(), status: :withdrawn },
  )
  expect broken_rule("ann", db => db.put_addition("swan", "tutus", changed)) == rule
}
