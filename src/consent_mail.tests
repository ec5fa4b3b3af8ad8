import server/private_rows { Private }
import server/saved_state
import server/scenarios { checkpoint }
import ./change { Change }
import ./mail_queues { Requests }
import ./mailboxes { last_mail, mail_counts }
import ./main { play }
import ./samples {
  aurora, boreal, march, start_swan_lake, swan_lake, with_percentages, with_representative,
}
import ./state { sample_state }
import ./answer_mail

with scenarios

test "every representative is mailed about new percentages, even the manager" {
  play(() => {
    cast = start_swan_lake()
    cast.appoint(["mia", "bo", "cy"])
    _ = cast.get_under_way()
    since = checkpoint()
    cast.ask(with_representative(with_percentages([40, 30, 30]), aurora, "mia"))
    expect mail_counts(since) == [1, 0, 1, 1]
    expect last_mail("bo", since).contains("If you don't answer, the terms stay as they are.")
  })
}

test "requests for consent share the queue's limit with those for answers" {
  db = sample_state()
  var tx = saved_state.fake_tx("mal", Moment.epoch())
  for number in 1..=1500 {
    answer_mail.queue(db, edit tx, "swan", swan_lake(), "tutus", number)
    queue(db, edit tx, "swan", swan_lake().partners, "{number}")
  }

  expect (Requests {}.count_for(tx, "mal"), ConsentRequests {}.count_for(tx, "mal")) == (3000, 3000)
}

test "a warning that an earlier release queued here still says what silence would do" {
  var db = sample_state()
  terms = with_representative(swan_lake(), boreal, "di")
  change = Change { id: "1", terms, asked_at: march(1), accepted_by: [] }
  db.changes.put("swan", Private("swan", change))
  bo = access.find_viewer(db, "bo", "swan") else panic("he represents a company")
  request = ConsentRequest { user_id: "bo", production_id: "swan", change_id: "1" }
  expect compose(db, bo, "https://app.example", request) is some(letter)
    and letter.text.contains("replaced as your company's representative from 2027-03-31 at 12:00")
}
