import test_tabs { BrowserTab, css }
import server/scenarios { wait }
import /src/main { play }
import /src/samples { dollars, start_busy_swan_lake, start_swan_lake, start_with_approved_tutus }
import ./screens { open_addition }

with scenarios, test_tabs

fn enter(tab: BrowserTab, cost: Str) {
  tab.type("Final cost, in USD", cost)
  tab.click("Save the final cost")
}

test "everyone sees a final cost beside the price, on the overview's card and in the ledger" {
  play(() => {
    (cast, tutus) = start_with_approved_tutus()
    enter(open_addition(cast, cast.mia, tutus), "7,200")
    tab = open_addition(cast, cast.cy, tutus)
    expect tab.is_visible("Approved") and tab.is_visible("Its price was $8,000.00.")
    expect tab.texts(css(".price")) == ["Final cost $7,200.00"]
    expect tab.texts(css(".outcome")) == ["$4,500.00", "$2,700.00", "Declined"]
    expect tab.texts(css(".approved-share")) == ["$5,000.00 of the price", "$3,000.00 of the price"]

    tab.click("Overview")
    expect tab.texts(css(".cards .price")) == ["Final cost $7,200.00"]
    expect tab.texts(css(".outcome")) == ["$4,500.00", "$2,700.00", "Declined"]
    expect (tab.attribute(css(".cards .bar .company-0"), "style") else "").contains("62.5%")
    expect tab.texts(css(".stats dd"))[2..] == ["$200,000.00", "$7,200.00", "$207,200.00"]

    tab.click("Ledger")
    expect tab.texts(css(".ledger td")).chunks(5).map(row => row.join(" | "))[1..3] == [
      "Tutus | $4,500.00 | $2,700.00 | – | $7,200.00",
      "Total commitment | $104,500.00 | $62,700.00 | $40,000.00 | $207,200.00",
    ]
    tab.click("Download as CSV")
    expect tab.downloads()[0].text().replace("\"", "").lines()[2..4] == [
      "Tutus,4500.00,2700.00,0.00,7200.00",
      "Total commitment,104500.00,62700.00,40000.00,207200.00",
    ]
  })
}

test "the manager enters a final cost, replaces it and removes it, and the history has each step" {
  play(() => {
    (cast, tutus) = start_with_approved_tutus()
    tab = open_addition(cast, cast.mia, tutus)
    enter(tab, "7,200")
    enter(tab, "6,000.01")
    expect tab.texts(css(".outcome")) == ["$3,750.01", "$2,250.00", "Declined"]
    enter(tab, "8,000")
    expect tab.texts(css(".price")) == ["$8,000.00"]
    expect tab.texts(css(".outcome")) == ["$5,000.00", "$3,000.00", "Declined"]
    expect tab.count(css(".approved-price, .approved-share")) == 0

    tab.click("History")
    expect tab.texts(css(".timeline p"))[..7] == [
      "mia removed the final cost from Tutus",
      "Cost: $6,000.01 → $8,000.00",
      "mia entered a final cost for Tutus",
      "Cost: $7,200.00 → $6,000.01",
      "mia entered a final cost for Tutus",
      "Cost: $8,000.00 → $7,200.00",
      "mia approved Tutus",
    ]
  })
}

test "the manager approves an addition, enters a final cost and reopens it, on one screen" {
  play(() => {
    cast = start_swan_lake()
    tab = open_addition(cast, cast.mia, cast.answered_tutus())
    tab.click("Approve")
    tab.click("Approve it")
    enter(tab, "7,200")
    expect tab.texts(css(".price")) == ["Final cost $7,200.00"]
    tab.click("Reopen")
    tab.click("Reopen it")
    expect tab.texts(css(".price")) == ["$8,000.00"] and tab.is_visible("Waiting for 3 answers")
  })
}

test "only the manager has the form, and only for an approved addition" {
  play(() => {
    cast = start_busy_swan_lake()
    ids = cast.addition_ids()
    expect open_addition(cast, cast.ann, ids[0]).count(css(".final-cost")) == 0
    expect ids.map(id => open_addition(cast, cast.mia, id).count(css(".final-cost")))
      == [1, 1, 0, 0]
  })
}

test "an amount that isn't one, or is above the price, is refused with the reason" {
  play(() => {
    (cast, tutus) = start_with_approved_tutus()
    tab = open_addition(cast, cast.mia, tutus)
    (cost, reason) =
      each(("0", "above zero"), ("12,50", "above zero"), ("8,000.01", "reopen the addition"))
    enter(tab, cost)
    expect tab.has_text(css(".final-cost"), reason)
    expect cast.addition(tutus).final_cost is none
  })
}

test "a final cost from a second screen that hasn't shown the first is refused" {
  play(() => {
    (cast, tutus) = start_with_approved_tutus()
    (first, second) = (open_addition(cast, cast.mia, tutus), open_addition(cast, cast.mia, tutus))
    second.set_network(:late_request(2s))
    enter(second, "7,000")
    enter(first, "7,200")
    wait(10s)
    expect second.has_text(css("body"), "changed since")
    expect cast.addition(tutus).final_cost?.amount == dollars(7200)
  })
}

test "a dropped backer's rounds still show how the price was divided" {
  play(() => {
    cast = start_busy_swan_lake()
    snow = cast.addition_ids()[1]
    tab = open_addition(cast, cast.mia, snow)
    enter(tab, "1,000")
    expect tab.texts(css(".outcome")) == ["Declined", "Dropped at $720.00", "$1,000.00"]
    expect tab.is_visible("How the price was divided") and tab.is_visible("City Dance $1,200.00")
  })
}
