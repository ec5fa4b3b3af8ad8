// The warning that starts a representative's 30 days.
import calls { Edit }
import server/scenarios {
  Checkpoint, OutgoingCall, checkpoint, kill, move_clock, set_peer, start, wait,
}
import ./account { joined, signed_in }
import ./amendments
import ./answer_mail { in_words }
import ./main { play }
import ./people { invited }
import ./productions
import ./samples { Cast, dollars, march, start_swan_lake, swan_lake, with_representative }
import ./terms { Terms }

with scenarios

const thirty_days = 24h * 30

// The tutus are proposed, and the mail about them has gone.
fn under_way(take cast: Cast) -> Cast {
  _ = cast.propose("Tutus", 8000)
  wait(30s)
  cast
}

// This also gives the id of Bo's account.
fn start_with_bo_invited() -> (Cast, Text) {
  (mia, (bo, bo_id)) = (joined("mia"), invited("bo"))
  id = mia.send(Server.productions.start(swan_lake()))
  (under_way(Cast { id, mia, ann: joined("ann"), bo, cy: joined("cy") }), bo_id)
}

fn mail_to(name: Str, since: Checkpoint) -> List<OutgoingCall> {
  since.outgoing_calls("MAIL {name}@example.com")
}

fn sent_at(mail: OutgoingCall) -> Moment { Moment.epoch() + Duration.from_ms(mail.at) }

fn april(day: Int) -> Moment { march(31) + 24h * day }

fn at(cast: Cast, moment: Moment) -> Cast {
  move_clock(moment - Clock.now())
  cast.signed_in_again()
}

fn expect_passes_at(cast: Cast, moment: Moment) {
  expect at(cast, moment - 1m).put_into_effect() fails e and e.message.contains("30 days")
  at(cast, moment + 1m).put_into_effect()
}

test "a warning outlasts four days' outage and a restart, and the 30 days run from it" {
  play(() => {
    (cast, since) = (under_way(start_swan_lake()), checkpoint())
    set_peer("smtp", :down)
    cast.ask(with_representative(swan_lake(), 1, "mia"))
    wait(48h)
    kill()
    start([])
    wait(march(5, "09:00:00") - Clock.now())
    set_peer("smtp", :ok)
    wait(24h)
    mails = mail_to("bo", since)
    expect mails.size == 1 and mails[0].body.contains(in_words(sent_at(mails[0]) + thirty_days))
    expect at(cast, april(1)).put_into_effect() fails e and e.message.contains("30 days")
    expect_passes_at(cast, sent_at(mails[0]) + thirty_days)
  })
}

test "silence passes nothing while the relay is down, but an acceptance doesn't wait for it" {
  play(() => {
    (cast, since) = (under_way(start_swan_lake()), checkpoint())
    set_peer("smtp", :down)
    cast.ask(with_representative(with_representative(swan_lake(), 1, "mia"), 2, "di"))
    cast.accept(cast.cy)
    wait(april(5) - Clock.now())
    later = cast.signed_in_again()
    expect later.put_into_effect() fails e and e.message.contains("hasn't been sent")
    later.accept(later.bo)
    later.put_into_effect()
    wait(24h * 5)
    set_peer("smtp", :ok)
    wait(24h)
    expect since.outgoing_calls("MAIL").is_empty()

    // The relay really is back.
    later.ask(Terms { ..later.terms(), budget: dollars(900) })
    expect scenarios.becomes_true(1m, () => mail_to("ann", since).size == 1)
  })
}

test "6,300 of the manager's other warnings don't crowd one out" {
  set_time_limit(10m)
  play(() => {
    (cast, own) = (under_way(start_swan_lake()), with_representative(swan_lake(), 0, "mia"))
    other = under_way(Cast { ..cast, id: cast.mia.send(Server.productions.start(own)) })
    var blanked = copy own
    blanked.partners[0].representative = none
    asking = Server.amendments.save(other.id, Edit.of(own, blanked))
    for _ in 0..6300 { _ = cast.mia.send(asking) }
    since = checkpoint()
    cast.ask(with_representative(swan_lake(), 1, "mia"))
    wait(24h)
    expect mail_to("bo", since).size == 1
    expect_passes_at(cast, sent_at(mail_to("bo", since)[0]) + thirty_days)
  })
}

test "a disabled account is warned, though it gets no other mail" {
  play(() => {
    ((cast, bo_id), since) = (start_with_bo_invited(), checkpoint())
    signed_in("admin").send(Server.people.set_disabled(bo_id, true))
    cast.ask(with_representative(swan_lake(), 1, "di"))
    _ = cast.propose("Snow", 100)
    wait(1h)
    mails = mail_to("bo", since)
    expect mails.size == 1 and mails[0].body.contains("you can be replaced")
    expect mail_to("cy", since).size == 1
    move_clock(april(1) - Clock.now())
    Cast { ..cast, mia: signed_in("mia") }.put_into_effect()
  })
}

test "a warning that the relay refuses for good counts as sent, but not one that it puts off" {
  play(() => {
    (cast, since) = (under_way(start_swan_lake()), checkpoint())
    status = each(550, 450, 554)  // The last may only mean a spent quota, or a wrong setting.
    set_peer("smtp", :status(status))
    cast.ask(with_representative(swan_lake(), 1, "di"))
    wait(1h)
    later = at(cast, april(1))
    if status == 550 {
      later.put_into_effect()
    } else {
      expect later.put_into_effect() fails e and e.message.contains("hasn't been sent")
    }

    expect mail_to("bo", since).is_empty()
  })
}
