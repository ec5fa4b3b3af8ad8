import test_tabs { css }
import server/scenarios { becomes_true }
import /src/account { joined }
import /src/main { play }
import /src/samples {
  aurora, boreal, start_busy_swan_lake, start_swan_lake, start_with_approved_tutus,
}

with scenarios, test_tabs

test "a total has the base share and the approved additions, but no open or withdrawn one" {
  play(() => {
    cast = start_busy_swan_lake()
    tab = cast.bo.open_tab("/")
    expect tab.texts(css(".playbills dd")) == ["$63,000.00", "$209,200.00"]
    tab.click("Swan Lake")
    expect tab.texts(css(".stats dd"))
      == ["$63,000.00", "$63,000.00 owing", "$200,000.00", "$9,200.00", "$209,200.00"]
    expect tab.texts(css(".commitments td")).chunks(6).map(row => row.join(" | ")) == [
      "Aurora Ballet | 50% | $100,000.00 | $5,000.00 | $105,000.00 | + $0.00",
      "Ballet Boreal You | 30% | $60,000.00 | $3,000.00 | $63,000.00 | + $1,800.00",
      "City Dance | 20% | $40,000.00 | $1,200.00 | $41,200.00 | + $1,200.00",
    ]
  })
}

test "an open screen follows an approval, and a reopening" {
  play(() => {
    cast = start_swan_lake()
    (tutus, tab) = (cast.answered_tutus(), cast.ann.open_tab("/productions/{cast.id}"))
    expect tab.texts(css(".own-total dd")) == ["$100,000.00"]
    cast.approve(tutus)
    expect becomes_true(3s, () => tab.texts(css(".own-total dd")) == ["$105,000.00"])
    cast.reopen(tutus)
    expect becomes_true(3s, () => tab.texts(css(".own-total dd")) == ["$100,000.00"])
  })
}

test "a representative sees their own balance, and the manager has none" {
  play(() => {
    (cast, tutus) = start_with_approved_tutus()
    cast.pay(aurora, 50_000)
    cast.pay(boreal, 63_000)
    tab = cast.bo.open_tab("/productions/{cast.id}")
    expect tab.texts(css(".own-balance dd")) == ["$0.00 owing"]
    cast.reopen(tutus)
    expect becomes_true(3s, () => tab.texts(css(".own-balance dd")) == ["$3,000.00 in credit"])
    expect cast.mia.open_tab("/productions/{cast.id}").count(css(".own-balance")) == 0
  })
}

test "a stranger who has the link is shown nothing" {
  play(() => {
    tab = joined("mal").open_tab("/productions/{start_swan_lake().id}")
    expect tab.is_visible("There's no such production, or you aren't part of it.")
    expect not tab.received_text().contains("Swan Lake")
  })
}
