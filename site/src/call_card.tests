import test_tabs { BrowserTab, css }
import server/scenarios { wait }
import /src/main { play }
import /src/samples { aurora, boreal, march, start_with_approved_tutus }
import ./payments_screen { balance_rows }
import ./screens { open_payments }

with scenarios, test_tabs

fn call_for(tab: BrowserTab, percent: Str, due: Str) {
  tab.type("Percentage of each commitment", percent)
  tab.type("To be paid by", due)
  tab.click("Make the call")
}

test "the manager calls for payment after two mistakes, replaces the call, and cancels it" {
  play(() => {
    (cast, _) = start_with_approved_tutus()
    cast.pay(aurora, 60_000)
    cast.pay(boreal, 20_000)
    tab = open_payments(cast, cast.mia)
    call_for(tab, "100.01", "2027-03-08T12:00")
    expect tab.has_text(css(".calling"), "Enter a percentage from 0.01 to 100.")
    call_for(tab, "50", "2027-03-04T08:59")
    expect tab.has_text(css(".calling"), "The companies need at least 72 hours to pay.")
    call_for(tab, "33.33", "2027-03-09T12:00")
    call_for(tab, "50", "2027-03-08T12:00")
    expect tab.has_text(css(".call"), "50% of their commitments by Mar 8, 2027")
    expect balance_rows(tab) == [
      "Aurora Ballet | $105,000.00 | $60,000.00 | $45,000.00 owing | –",
      "Ballet Boreal | $63,000.00 | $20,000.00 | $43,000.00 owing | $11,500.00",
      "City Dance | $40,000.00 | $0.00 | $40,000.00 owing | $20,000.00",
    ]

    tab.click("Cancel the call")
    tab.click("Yes, cancel it")
    expect tab.count(css(".call")) == 0 and balance_rows(tab).all(row => row.ends_with("–"))
    tab.click("History")
    lines = tab.texts(css(".timeline p"))
    expect lines[..2] == ["mia canceled the call for payment", "mia called for payment"]
    expect lines[2].starts_with("50% of each commitment, by Mar 8, 2027")
  })
}

test "a representative sees the call and who is overdue, but has no way to change it" {
  play(() => {
    (cast, _) = start_with_approved_tutus()
    cast.pay(aurora, 60_000)
    cast.call_for(50)
    wait(march(8, "12:01:00") - Clock.now())
    tab = open_payments(cast, cast.signed_in_again().ann)
    expect tab.texts(css(".balances td:last-child"))
      == ["–", "Overdue $31,500.00", "Overdue $20,000.00"]
    expect tab.count(css(".call")) == 1 and tab.count(css(".call button, .calling")) == 0
  })
}
