import test_tabs { BrowserTab, css }
import server/scenarios { becomes_true }
import /src/account { joined }
import /src/entry { Transfer }
import /src/main { play }
import /src/samples {
  aurora, boreal, city, payment, refund, start_swan_lake, start_with_approved_tutus, swan_lake,
  with_delta_for_city,
}
import ./screens { open_payments }

with scenarios, test_tabs

pub fn balance_rows(tab: BrowserTab) -> List<Text> {
  tab.texts(css(".balances td")).chunks(5).map(row => row.join(" | "))
}

fn entry_rows(tab: BrowserTab) -> List<Text> {
  tab.texts(css(".entries td")).chunks(7).map(row => row.join(" | "))
}

fn enter(tab: BrowserTab, sum: Str) {
  tab.type("Amount, in USD", sum)
  tab.click("Make the entry")
  tab.click("Enter it")
}

test "a representative enters a payment, and the manager confirms it from two screens" {
  play(() => {
    (cast, _) = start_with_approved_tutus()
    mia = cast.mia.open_tab("/productions/{cast.id}")
    mia.click("Payments")
    expect mia.is_visible("Nothing has been paid yet.")
    enter(mia, "50,000")

    bo = open_payments(cast, cast.bo)
    expect bo.texts(css("[name=partner_id] option")) == ["Ballet Boreal"]
    bo.type("Note (optional)", "First installment")
    enter(bo, "20,000")
    expect bo.texts(css(".waiting small"))
      == ["First installment", "Mar 1, 2027 · Entered by bo · Waiting for the manager"]
    expect bo.texts(css(".waiting button")) == ["Cancel"] and bo.value("Amount, in USD") == ""
    expect balance_rows(bo)[1] == "Ballet Boreal You | $63,000.00 | $0.00 | $63,000.00 owing | –"
    ann = open_payments(cast, cast.ann)
    expect ann.count(css(".waiting li")) == 1 and ann.count(css(".waiting button")) == 0

    other = cast.mia.open_tab("/")
    expect other.is_visible("1 entry for you to confirm")
    other.visit("/productions/{cast.id}/payments")
    for tab in [copy mia, copy other] {
      tab.click("Confirm a payment of $20,000.00 from Ballet Boreal")
    }

    other.set_network(:late_request(2s))
    other.click("Confirm it")
    mia.click("Confirm it")
    scenarios.wait(5s)
    expect balance_rows(mia) == [
      "Aurora Ballet | $105,000.00 | $50,000.00 | $55,000.00 owing | –",
      "Ballet Boreal | $63,000.00 | $20,000.00 | $43,000.00 owing | –",
      "City Dance | $40,000.00 | $0.00 | $40,000.00 owing | –",
    ]
    expect entry_rows(mia) == [
      "Mar 1, 2027 | Ballet Boreal | Payment | $20,000.00 | First installment | bo | mia",
      "Mar 1, 2027 | Aurora Ballet | Payment | $50,000.00 |  | mia | mia",
    ]

    di = open_payments(cast, joined("di"))
    expect di.is_visible("There's no such production, or you aren't part of it.")
  })
}

test "a refund is refused twice, then waits and is canceled, and each step is in the history" {
  play(() => {
    cast = start_swan_lake()
    cast.confirm(cast.mia, cast.enter(cast.cy, Transfer { ..payment(city, 41_000), note: "Wire" }))
    tab = open_payments(cast, cast.mia)
    expect balance_rows(tab)[2] == "City Dance | $40,000.00 | $41,000.00 | $1,000.00 in credit | –"
    tab.type(css("[name=partner_id]"), "City Dance")
    tab.type(css("[name=kind]"), "Refund to it")
    enter(tab, "41,000.01")
    expect tab.has_text(css("form.entry"), "A refund can't be more than City Dance has paid.")
    tab.type(css("[name=date]"), "2027-03-03")
    enter(tab, "1,000")
    expect tab.has_text(css("form.entry"), "The date can't be later than tomorrow.")
    tab.type(css("[name=date]"), "2027-03-02")
    enter(tab, "1,000")
    expect tab.texts(css(".waiting button")) == ["Cancel"]
    expect tab.has_text(css(".waiting"), "Waiting for its representative")
    tab.click("Cancel a refund of $1,000.00 to City Dance")
    tab.click("Yes, cancel it")
    expect tab.count(css(".waiting")) == 0

    cast.pay(aurora, 5)
    tab.click("History")
    expect tab.texts(css(".timeline p")) == [
      "mia entered a payment of $5.00 from Aurora Ballet",
      "Dated Mar 1, 2027",
      "It counted at once.",
      "mia canceled a refund of $1,000.00 to City Dance",
      "Dated Mar 2, 2027",
      "mia entered a refund of $1,000.00 to City Dance",
      "Dated Mar 2, 2027",
      "mia confirmed a payment of $41,000.00 from City Dance",
      "Dated Mar 1, 2027",
      "“Wire”",
      "cy entered a payment of $41,000.00 from City Dance",
      "Dated Mar 1, 2027",
      "“Wire”",
      "mia started the production",
    ]
  })
}

test "a waiting entry's note, and who it's waiting for, are shown in full" {
  play(() => {
    (cast, _) = start_with_approved_tutus()
    note = each("Wire 12345 ".repeat(27) + "REF", "1234567890".repeat(30))
    _ = cast.enter(cast.cy, Transfer { ..payment(city, 1000), note })
    cast.pay(aurora, 50_000)
    _ = cast.enter(cast.mia, refund(aurora, 1000))
    tab = open_payments(cast, cast.mia)
    expect tab.texts(css(".waiting small")) == [
      "Mar 1, 2027 · Entered by mia · Waiting for its representative",
      note,
      "Mar 1, 2027 · Entered by cy · Waiting for the manager",
    ]

    for width in [1280, 390] {
      tab.resize(width, 800)
      expect not tab.overflows_horizontally(css(".waiting small, html"))
    }
  })
}

test "a replaced company's entries stay under its name, and aren't shown as its successor's" {
  play(() => {
    cast = start_swan_lake()
    cast.pay(city, 1000)
    cast.confirm(cast.cy, cast.enter(cast.mia, refund(city, 1000)))
    cast.amend(with_delta_for_city(representative: "cy"))
    tab = open_payments(cast, cast.cy)
    expect balance_rows(tab)[2] == "Delta Dance You | $40,000.00 | $0.00 | $40,000.00 owing | –"
    expect entry_rows(tab) == [
      "Mar 1, 2027 | City Dance | Refund | -$1,000.00 |  | mia | cy",
      "Mar 1, 2027 | City Dance | Payment | $1,000.00 |  | mia | mia",
    ]
  })
}

test "a company that gets its name back gets back its entries, and its amount in the call" {
  play(() => {
    cast = start_swan_lake()
    cast.pay(city, 100)
    _ = cast.enter(cast.cy, refund(city, 100))
    cast.call_for(50)
    var renamed = swan_lake()
    renamed.partners[2].name = "City Dance Company"
    for (terms, left_to_pay, shown) in [
      (renamed, 0, "City Dance"),
      (swan_lake(), 20_000_00, "City Dance You"),
    ] {
      cast.amend(terms)
      expect cast.left_to_pay()[2] == left_to_pay
      expect open_payments(cast, cast.cy).texts(css(".entries .company")) == [shown, shown]
    }
  })
}

test "the spreadsheet has every page of the entries that count, and none that waits" {
  play(() => {
    cast = start_swan_lake()
    for whole in 1..=51 { cast.pay(boreal, whole) }
    _ = cast.enter(cast.bo, Transfer { ..refund(boreal, 7), note: "=1+1" })
    _ = cast.enter(cast.bo, payment(boreal, 999))
    tab = open_payments(cast, cast.ann)
    expect entry_rows(tab).size == 50
    tab.click("Older")
    expect entry_rows(tab).size == 2

    tab.click("Download as CSV")
    expect becomes_true(3s, () => tab.downloads().size == 1)
    expect tab.downloads()[0].name == "Swan Lake payments.csv"
    lines = tab.downloads()[0].text().replace("\"", "").lines()
    expect lines.size == 53 and lines[52] == "2027-03-01,Ballet Boreal,Payment,1.00,,mia,mia"
    expect lines[..3] == [
      "Date,Company,Kind,Amount (USD),Note,Entered by,Confirmed by",
      "2027-03-01,Ballet Boreal,Refund,-7.00,'=1+1,bo,bo",
      "2027-03-01,Ballet Boreal,Payment,51.00,,mia,mia",
    ]
  })
}
