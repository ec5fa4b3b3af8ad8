import test_tabs { css }
import server/scenarios
import /src/main { play }
import /src/samples {
  aurora, boreal, start_busy_swan_lake, start_swan_lake, start_with_approved_tutus,
}

with scenarios, test_tabs

test "the ledger has the base budget and the approved additions, and adds up both ways" {
  play(() => {
    cast = start_busy_swan_lake()
    cast.pay(aurora, 50_000)
    cast.pay(boreal, 20_000)
    tab = cast.cy.open_tab("/productions/{cast.id}")
    tab.click("Ledger")
    expect tab.texts(css(".ledger th"))
      == ["Item", "Aurora Ballet", "Ballet Boreal", "City Dance", "All partners"]
    expect tab.texts(css(".ledger td")).chunks(5).map(row => row.join(" | ")) == [
      "Base budget | $100,000.00 | $60,000.00 | $40,000.00 | $200,000.00",
      "Tutus | $5,000.00 | $3,000.00 | – | $8,000.00",
      "Snow | – | – | $1,200.00 | $1,200.00",
      "Total commitment | $105,000.00 | $63,000.00 | $41,200.00 | $209,200.00",
      "Paid | $50,000.00 | $20,000.00 | – | $70,000.00",
      "Balance | $55,000.00 | $43,000.00 | $41,200.00 | $139,200.00",
    ]

    tab.click("Download as CSV")
    expect tab.downloads()[0].name == "Swan Lake ledger.csv"
    expect tab.downloads()[0].body.starts_with("\u{feff}")
    expect tab.downloads()[0].text().replace("\"", "").lines() == [
      "Item (USD),Aurora Ballet,Ballet Boreal,City Dance,All partners",
      "Base budget,100000.00,60000.00,40000.00,200000.00",
      "Tutus,5000.00,3000.00,0.00,8000.00",
      "Snow,0.00,0.00,1200.00,1200.00",
      "Total commitment,105000.00,63000.00,41200.00,209200.00",
      "Paid,50000.00,20000.00,0.00,70000.00",
      "Balance,55000.00,43000.00,41200.00,139200.00",
    ]
  })
}

test "a credit is below zero, and is a plain number in the spreadsheet" {
  play(() => {
    (cast, tutus) = start_with_approved_tutus()
    cast.pay(boreal, 63_000)
    cast.reopen(tutus)
    tab = cast.bo.open_tab("/productions/{cast.id}/ledger")
    expect tab.texts(css(".ledger td"))[15..].join(" | ")
      == "Balance | $100,000.00 | -$3,000.00 | $40,000.00 | $137,000.00"
    tab.click("Download as CSV")
    expect tab.downloads()[0].text().replace("\"", "").lines().last()
      == "Balance,100000.00,-3000.00,40000.00,137000.00"
  })
}

test "a title that looks like a formula can't run in a spreadsheet" {
  play(() => {
    cast = start_swan_lake()
    id = cast.propose("=1+1", 10)
    for who in [copy cast.ann, copy cast.bo, copy cast.cy] { cast.back(who, id, 10) }
    cast.approve(id)
    tab = cast.mia.open_tab("/productions/{cast.id}/ledger")
    tab.click("Download as CSV")
    line = copy tab.downloads()[0].text().replace("\"", "").lines()[2]
    expect line.contains("=1+1") and not line.starts_with("=")
  })
}
