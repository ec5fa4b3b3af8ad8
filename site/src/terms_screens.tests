import test_tabs { BrowserTab, css }
import server/scenarios
import /src/account { joined }
import /src/main { play }

with scenarios, test_tabs

fn enter_partner(tab: BrowserTab, number: Int, name: Str, percent: Str, address: Str) {
  tab.type("Company {number}", name)
  tab.type("Percentage {number}", percent)
  tab.type("Representative's email {number}", address)
}

fn begin_giselle() -> BrowserTab {
  tab = joined("mia").open_tab("/")
  expect tab.is_visible("The stage is empty") and tab.is_visible("mia@example.com")
  tab.click("Start a production")
  tab.type("Title", "Giselle")
  tab.type("Base budget", "90,000.01")
  enter_partner(tab, 1, "Aurora Ballet", "62.5", "Ann@Example.com")
  tab
}

test "a manager starts a production, and its representatives then see it" {
  play(() => {
    tab = begin_giselle()
    expect tab.is_visible("37.5% left to share out")
    enter_partner(tab, 2, "Ballet Boreal", "30", "bo@example.com")
    tab.click("Add a partner")
    enter_partner(tab, 3, "City Dance", "7.5", "")
    expect tab.is_visible("Adds up to 100%")
    tab.click("Start the production")

    expect tab.texts(css(".commitments b")) == ["$56,250.01", "$27,000.00", "$6,750.00"]

    home = joined("ann").open_tab("/")
    expect home.is_visible("Aurora Ballet, Ballet Boreal, and City Dance")
    expect home.is_visible("You represent Aurora Ballet")
  })
}

test "a mistake in the terms is explained, and what was typed stays" {
  play(() => {
    (name, percent, address, message) = each(
      ("Ballet Boreal", "40", "", "The percentages have to add up to 100."),
      ("Ballet Boreal", "0", "", "Enter a percentage from 0.01 to 100."),
      ("aurora ballet ", "37.5", "", "Two partners have the same name."),
      (
        "Ballet Boreal",
        "37.5",
        "ann@example.com",
        "Each company needs a different representative.",
      ),
    )
    tab = begin_giselle()
    enter_partner(tab, 2, name, percent, address)
    tab.click("Start the production")
    expect tab.has_text(css("form"), message)
    expect tab.address() == "/new" and tab.value("Base budget") == "90,000.01"
  })
}
