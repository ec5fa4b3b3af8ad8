// The example in README.md, step by step. If this has to change, so does that.
import test_tabs { BrowserTab, css, open_tab }
import server/scenarios
import /src/account { join_by_form, sign_in_by_form }
import /src/main { play }
import ./terms_screens { enter_partner }

with scenarios, test_tabs

fn back_up_to(tab: BrowserTab, limit: Str) {
  tab.click("Back it")
  tab.type("The most you'd pay, in USD", limit)
  tab.click("Save my answer")
}

fn sign_out(tab: BrowserTab) {
  tab.click("Account")
  tab.click("Sign out")
}

fn open_tutus(tab: BrowserTab) {
  tab.click("Swan Lake")
  tab.click("Tutus")
}

test "the README's example ends with the totals that it shows" {
  set_time_limit(2m)
  play(() => {
    tab = open_tab("/")
    join_by_form(tab, "mia")
    tab.click("Start a production")
    tab.type("Title", "Swan Lake")
    tab.type("Base budget", "200,000")
    tab.click("Add a partner")
    enter_partner(tab, 1, "Aurora Ballet", "50", "mia@example.com")
    enter_partner(tab, 2, "Ballet Boreal", "30", "bo@example.com")
    enter_partner(tab, 3, "City Dance", "20", "cy@example.com")
    tab.click("Start the production")

    tab.click("Propose an addition")
    tab.type("Title", "Tutus")
    tab.type("Price, in USD", "8,000")
    tab.click("Propose it")
    back_up_to(tab, "8,000")
    for (name, limit) in [("bo", "3,000"), ("cy", "1,000")] {
      sign_out(tab)
      join_by_form(tab, name)
      open_tutus(tab)
      back_up_to(tab, limit)
    }

    expect tab.is_visible("Dropped at $1,600.00")
    sign_out(tab)
    sign_in_by_form(tab, "mia", "a-password")
    open_tutus(tab)
    tab.click("Approve")
    tab.click("Approve it")
    tab.click("Overview")
    expect tab.texts(css(".commitments td")).chunks(6).map(row => row[..5].join(" | ")) == [
      "Aurora Ballet You | 50% | $100,000.00 | $5,000.00 | $105,000.00",
      "Ballet Boreal | 30% | $60,000.00 | $3,000.00 | $63,000.00",
      "City Dance | 20% | $40,000.00 | $0.00 | $40,000.00",
    ]
  })
}
