import calls { Edit }
import server/saved_state
import server/scenarios {
  Checkpoint, OutgoingCall, PeerResponse, checkpoint, kill, move_clock, set_peer, start, wait,
}
import ./account { joined, signed_in }
import ./amendments
import ./change { Change }
import ./mailboxes { all_mail, last_mail, mail_counts, mail_to }
import ./main { play }
import ./people
import ./people { invited }
import ./production_mail { in_words }
import ./productions
import ./samples {
  Cast, address, aurora, boreal, city, dollars, march, start_swan_lake, start_with_proposed_tutus,
  swan_lake, with_percentages, with_representative,
}
import ./state { sample_state }
import ./terms { Terms, Title }

with scenarios

const thirty_days = 24h * 30

// This also gives the id of Bo's account.
fn start_with_bo_invited() -> (Cast, Text) {
  (mia, (bo, bo_id)) = (joined("mia"), invited("bo"))
  id = mia.send(Server.productions.start(swan_lake()))
  cast = Cast { id, mia, ann: joined("ann"), bo, cy: joined("cy") }
  _ = cast.get_under_way()
  (cast, bo_id)
}

// When the relay took it, so long as the clock hasn't been moved since. It's in whole milliseconds,
// as the store's times are.
fn sent_at(mail: OutgoingCall) -> Moment {
  Moment.epoch() + Duration.from_ms(checkpoint().at - (scenarios.now() - mail.at))
}

// It's written just before the relay takes it, which may be in the minute before.
fn gives_its_own_date(mail: OutgoingCall) -> Bool {
  [0s, 1s].any(lead => mail.body.contains(in_words(sent_at(mail) - lead + thirty_days)))
}

fn april(day: Int) -> Moment { march(31) + 24h * day }

// Mia comes back at this time.
fn at(cast: Cast, moment: Moment) -> Cast {
  move_clock(moment - Clock.now())
  Cast { ..cast, mia: signed_in("mia") }
}

fn expect_passes_at(cast: Cast, moment: Moment) {
  expect at(cast, moment - 1m).put_into_effect() fails e and e.message.contains("30 days")
  at(cast, moment + 1m).put_into_effect()
}

test "a representative is mailed if their consent is needed, and told what silence would do" {
  play(() => {
    (cast, _) = start_with_proposed_tutus()
    since = checkpoint()
    cast.ask(with_representative(swan_lake(), boreal, "mia"))
    expect mail_counts(since) == [0, 0, 1, 0]
    text = last_mail("bo", since)
    expect text.contains("https://app.example/productions/{cast.id}/partners")
    expect text.contains("you can be replaced") and text.contains("2027-03-31 at 09:00 UTC")
  })
}

test "held-up mail isn't sent about a change that has since been accepted, ended or replaced" {
  play(() => {
    (cast, _) = start_with_proposed_tutus()
    scenarios.set_peer("smtp", :down)
    reseated = with_representative(with_representative(swan_lake(), boreal, "di"), city, "mia")
    for _ in 0..2 { cast.ask(reseated) }
    cast.accept(cast.bo)
    is_canceled = each(false, true)
    if is_canceled { cast.cancel() }
    since = checkpoint()
    scenarios.set_peer("smtp", :ok)
    wait(10m)
    expect mail_counts(since) == [0, 0, 0, if is_canceled { 0 } else { 1 }]
  })
}

test "a warning outlasts four days' outage and a restart, and the 30 days run from it" {
  play(() => {
    ((cast, _), since) = (start_with_proposed_tutus(), checkpoint())
    set_peer("smtp", :down)
    cast.ask(with_representative(swan_lake(), boreal, "mia"))
    wait(48h)
    kill()
    start([])
    wait(march(5, "09:00:00") - Clock.now())
    set_peer("smtp", :ok)
    wait(24h)
    mails = mail_to("bo", since)
    expect mails.size == 1 and gives_its_own_date(mails[0])
    passes_at = sent_at(mails[0]) + thirty_days
    expect at(cast, april(1)).put_into_effect() fails e and e.message.contains("30 days")
    expect_passes_at(cast, passes_at)
  })
}

test "silence passes nothing while the relay is down, but an acceptance doesn't wait for it" {
  play(() => {
    ((cast, _), since) = (start_with_proposed_tutus(), checkpoint())
    set_peer("smtp", :down)
    cast.ask(with_representative(with_representative(swan_lake(), boreal, "mia"), city, "di"))
    cast.accept(cast.cy)
    wait(april(5) - Clock.now())
    later = cast.signed_in_again()
    expect later.put_into_effect() fails e and e.message.contains("hasn't been sent")
    later.accept(later.bo)
    later.put_into_effect()
    wait(24h * 5)
    set_peer("smtp", :ok)
    wait(24h)
    expect all_mail(since).is_empty()

    // The relay really is back.
    later.ask(Terms { ..later.terms(), budget: dollars(900) })
    expect scenarios.becomes_true(1m, () => mail_to("ann", since).size == 1)
  })
}

test "once other mail is used up, someone is still told that they'd be replaced, and nothing else" {
  play(() => {
    (cast, since) = (start_swan_lake(), checkpoint())
    for _ in 0..51 { _ = cast.propose("Tutus", 8000) }
    expect mail_counts(since) == [0, 50, 50, 50]
    cast.ask(with_percentages([40, 30, 30]))
    expect mail_counts(since) == [0, 50, 50, 50]
    cast.ask(with_representative(swan_lake(), boreal, "di"))
    expect mail_counts(since) == [0, 50, 51, 50]
    expect last_mail("bo", since).contains("you can be replaced")
  })
}

test "past its own limit, the warning about the change that's waiting comes late" {
  play(() => {
    (cast, _) = start_with_proposed_tutus()
    since = checkpoint()
    for _ in 0..55 {
      cast.ask(with_representative(swan_lake(), boreal, "di"))
      wait(5s)
    }

    expect mail_counts(since) == [0, 0, 50, 0]
    wait(3h)
    expect mail_counts(since) == [0, 0, 51, 0]
  })
}

test "6,300 of the manager's other warnings don't crowd one out" {
  set_time_limit(10m)
  play(() => {
    ((cast, _), own) =
      (start_with_proposed_tutus(), with_representative(swan_lake(), aurora, "mia"))
    other = Cast { ..cast, id: cast.mia.send(Server.productions.start(own)) }
    _ = other.get_under_way()
    var blanked = copy own
    blanked.partners[0].representative = none
    asking = Server.amendments.save(other.id, Edit.of(own, blanked))
    for _ in 0..6300 { _ = cast.mia.send(asking) }
    since = checkpoint()
    cast.ask(with_representative(swan_lake(), boreal, "mia"))
    wait(24h)
    expect mail_to("bo", since).size == 1
    expect_passes_at(cast, sent_at(mail_to("bo", since)[0]) + thirty_days)
  })
}

test "someone who had no account has 30 days from the asking, and the others from their warnings" {
  play(() => {
    cast = start_swan_lake()
    cast.appoint(["ann", "bo", "di"])
    cast.pay(aurora, 1)
    set_peer("smtp", :down)
    cast.ask(with_representative(with_representative(swan_lake(), boreal, "mia"), city, "eve"))
    wait(48h)
    since = checkpoint()
    set_peer("smtp", :ok)
    wait(1h)
    _ = joined("di")
    change = cast.waiting() else panic("it waits")
    expect change.consents.map(it => it.company) == ["Ballet Boreal", "City Dance"]
    expect change.passes_at is some(time) and time >= sent_at(mail_to("bo", since)[0]) + thirty_days
    cast.accept(cast.bo)
    expect cast.waiting()?.passes_at == change.asked_at + thirty_days
    expect_passes_at(cast, change.asked_at + thirty_days)
  })
}

test "a change that an earlier release saved has 30 days from the asking, warned or not" {
  var db = sample_state()
  (was, terms) = (swan_lake(), with_representative(swan_lake(), boreal, "mia"))
  change = Change { id: "1", terms, asked_at: march(1), accepted_by: [] }
  if each(true, false) {
    db.record_warning(saved_state.fake_tx("", march(5)), "1", address("bo"))
  }

  expect change.passes_at(db, was, was.partners[1..2]) == march(31)
  expect change.obstacle(db, was, was.partners[1..2], march(31)) is none
  expect change.silence_ends(address("bo"), march(5)) == march(31)  // which a late warning gives
}

test "a warning that's on its way as Mia asks again doesn't start the new change's 30 days" {
  play(() => {
    ((cast, _), since) = (start_with_proposed_tutus(), checkpoint())
    set_peer("smtp", :slow(20s))
    cast.ask(with_representative(swan_lake(), boreal, "di"))
    wait(5s)
    set_peer("smtp", :status(450))
    cast.ask(with_representative(swan_lake(), boreal, "mia"))
    wait(1h)
    expect mail_to("bo", since).size == 1
    expect at(cast, april(1)).put_into_effect() fails e and e.message.contains("hasn't been sent")
  })
}

test "however often a manager asks, only each production's latest warnings are queued" {
  var tx = saved_state.fake_tx("mal", Moment.epoch())
  for number in 1..=2001 {
    for id in ["first", "second"] {
      queue(edit tx, id, "{number}", ["ann", "bo", "cy"].map(address))
    }
  }

  expect ["mal", "first", "second"].map(owner => Warnings {}.count_for(tx, owner)) == [0, 3, 3]
}

test "a warning goes out whatever is in the title" {
  play(() => {
    cast = start_swan_lake()
    terms = Terms { ..swan_lake(), title: each<Title>("a\u{0}b", "a\rb\n.\r\n", "🩰".repeat(100)) }
    cast.ask(terms)
    cast.pay(aurora, 1)
    since = checkpoint()
    cast.ask(with_representative(terms, boreal, "mia"))
    wait(1m)
    expect mail_to("bo", since).size == 1
  })
}

test "a warning waits for someone whose invitation is withdrawn, in case they then join" {
  play(() => {
    ((cast, _), admin) = (start_with_proposed_tutus(), signed_in("admin"))
    cast.appoint(["ann", "di", "cy"])
    admin.send(Server.people.invite("di", "di@example.com", :member))
    wait(30s)
    set_peer("smtp", :down)
    cast.ask(with_representative(swan_lake(), boreal, "mia"))
    di = admin.send(Server.people.list()).first_where(it => it.name == "di") else panic("listed")
    admin.send(Server.people.withdraw(di.id))
    since = checkpoint()
    set_peer("smtp", :ok)
    wait(48h)
    expect mail_to("di", since).is_empty()
    _ = joined("di")
    wait(1h)
    expect mail_to("di", since).count(mail => mail.body.contains("you can be replaced")) == 1
  })
}

test "a disabled account is warned, though it gets no other mail" {
  play(() => {
    ((cast, bo_id), since) = (start_with_bo_invited(), checkpoint())
    signed_in("admin").send(Server.people.set_disabled(bo_id, true))
    cast.ask(with_representative(swan_lake(), boreal, "di"))
    _ = cast.propose("Snow", 100)
    wait(1h)
    mails = mail_to("bo", since)
    expect mails.size == 1 and mails[0].body.contains("you can be replaced")
    expect mail_to("cy", since).size == 1
    at(cast, april(1)).put_into_effect()
  })
}

test "a warning that the relay refuses for good counts as sent, but not one that it puts off" {
  play(() => {
    ((cast, _), since) = (start_with_proposed_tutus(), checkpoint())
    status = each(550, 450, 554)  // The last may only mean a spent quota, or a wrong setting.
    set_peer("smtp", :status(status))
    cast.ask(with_representative(swan_lake(), boreal, "di"))
    wait(1h)
    later = at(cast, april(1))
    if status == 550 {
      later.put_into_effect()
    } else {
      expect later.put_into_effect() fails e and e.message.contains("hasn't been sent")
    }

    expect mail_to("bo", since).is_empty()
  })
}

// ## Whatever befalls the mail

table Relay | response: PeerResponse {
  up        | :ok
  down      | :down
  deferring | :status(450)
  at_quota  | :status(554)
}

table Span | length: Duration {
  a_minute | 1m
  days     | 24h * 4
  a_month  | 24h * 31
}

type Mishap =
  | relay(Relay)
  | let_pass(Span)
  | restart
  | set_bo_disabled(Bool)
  | flood_bo  // with warnings about another production
  | ask_again
  | cy_accepts

type Mishaps = List<Mishap> where it.size <= 6

// Mia is asking to replace both Bo and Cy. `since` is when she last asked.
data Story { cast: Cast, bo_id: Text, since: Checkpoint, has_cy_accepted: Bool = false }

fn Story.undergo(edit self, mishap: Mishap) {
  match mishap {
    :relay(relay) => set_peer("smtp", relay.response, optional: true)
    :let_pass(span) => {
      wait(span.length)
      @cast = Cast { ..@cast, mia: signed_in("mia"), cy: signed_in("cy") }
    }
    :restart => {
      kill()
      start([])
    }
    :set_bo_disabled(is_disabled) =>
      signed_in("admin").send(Server.people.set_disabled(@bo_id, is_disabled))
    :flood_bo => {
      other = Cast { ..@cast, id: @cast.mia.send(Server.productions.start(swan_lake())) }
      other.pay(aurora, 1)
      for _ in 0..52 {
        other.ask(with_representative(swan_lake(), boreal, "di"))
        wait(1s)
      }
    }
    :ask_again => {
      (@since, @has_cy_accepted) = (checkpoint(), false)
      @cast.ask(with_representative(with_representative(swan_lake(), boreal, "mia"), city, "di"))
    }
    :cy_accepts => {
      @cast.accept(@cast.cy)
      @has_cy_accepted = true
    }
  }

  wait(1s)  // A restart in the middle of sending a mail would rightly send it twice.
}

// The mail that the relay has taken about this change, for each of those who haven't answered.
fn Story.warnings(self) -> List<List<OutgoingCall>> {
  silent: List<Str> = if @has_cy_accepted { ["bo"] } else { ["bo", "cy"] }
  silent.map(name => mail_to(name, @since).filter(mail => mail.body.contains(@cast.id)))
}

// This goes by what reaches the relay, and not by what the server has saved of that.
test "whatever happens, each is warned once, and replaced just 30 days later" (
  before: Mishaps,
  after: Mishaps,
) {
  set_time_limit(5m)
  play(() => {
    (cast, bo_id) = start_with_bo_invited()
    var story = Story { cast, bo_id, since: checkpoint() }
    for mishap in before.filter(it => it is not :cy_accepts) + [Mishap.ask_again] + after {
      story.undergo(mishap)
      if story.cast.waiting() is some(change) and change.obstacle is none {
        expect story.warnings().all(own => own.any(it => sent_at(it) + thirty_days <= Clock.now()))
      }
    }

    for mishap in [Mishap.relay(:up), :let_pass(:days)] { story.undergo(mishap) }
    expect story.warnings().all(own => own.size == 1)
    mails = story.warnings().map(own => own[0])
    expect mails.all(gives_its_own_date)
    last = mails.map(sent_at).max() else panic("Bo never answers")
    expect story.cast.waiting()?.passes_at is some(shown)
      and 0s <= shown - (last + thirty_days) < 1s
    if Clock.now() < last + thirty_days - 1m { expect_passes_at(story.cast, last + thirty_days) }
  })
}
