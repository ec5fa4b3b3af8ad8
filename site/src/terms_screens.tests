import test_tabs { BrowserTab, css }
import server/scenarios { becomes_true }
import /src/account { joined }
import /src/main { play }
import /src/samples { start_swan_lake }
import ./screens { open_partners }

with scenarios, test_tabs

pub fn enter_partner(tab: BrowserTab, number: Int, name: Str, percent: Str, address: Str) {
  tab.type("Company {number}", name)
  tab.type("Percentage {number}", percent)
  tab.type("Representative's email {number}", address)
}

fn begin_giselle() -> BrowserTab {
  tab = joined("mia").open_tab("/")
  expect tab.is_visible("The stage is empty") and tab.is_visible("mia@example.com")
  tab.click("Start a production")
  tab.type("Title", "Giselle")
  tab.type("Base budget", "90,000.01")
  enter_partner(tab, 1, "Aurora Ballet", "62.5", "Ann@Example.com")
  tab
}

test "a manager starts a production, and its representatives then see it" {
  play(() => {
    tab = begin_giselle()
    expect tab.is_visible("37.5% left to share out")
    enter_partner(tab, 2, "Ballet Boreal", "30", "bo@example.com")
    tab.click("Add a partner")
    enter_partner(tab, 3, "City Dance", "7.5", "")
    expect tab.is_visible("Adds up to 100%")
    tab.click("Start the production")

    expect tab.texts(css(".commitments b")) == ["$56,250.01", "$27,000.00", "$6,750.00"]

    home = joined("ann").open_tab("/")
    expect home.is_visible("Aurora Ballet, Ballet Boreal, and City Dance")
    expect home.is_visible("You represent Aurora Ballet")
  })
}

test "a mistake in the terms is explained, and what was typed stays" {
  play(() => {
    (name, percent, address, message) = each(
      ("Ballet Boreal", "40", "", "The percentages have to add up to 100."),
      ("Ballet Boreal", "0", "", "Enter a percentage from 0.01 to 100."),
      ("aurora ballet ", "37.5", "", "Two partners have the same name."),
      (
        "Ballet Boreal",
        "37.5",
        "ann@example.com",
        "Each company needs a different representative.",
      ),
    )
    tab = begin_giselle()
    enter_partner(tab, 2, name, percent, address)
    tab.click("Start the production")
    expect tab.has_text(css("form"), message)
    expect tab.address() == "/new" and tab.value("Base budget") == "90,000.01"
  })
}

test "the manager changes the terms, and the history says how" {
  play(() => {
    cast = start_swan_lake()
    tutus = cast.answered_tutus()
    tab = open_partners(cast, cast.mia)
    tab.click("Change the terms")
    tab.type("Base budget", "210,000")
    enter_partner(tab, 2, "Ballet Boreal", "37.25", "bea@example.com")
    tab.click("Remove company 3")
    tab.click("Add a partner")
    enter_partner(tab, 3, "Dance Theater", "12.75", "")
    tab.click("Save the terms")
    cast.accept_all()
    expect becomes_true(3s, () => tab.is_enabled("Put it into effect"))
    tab.click("Put it into effect")
    expect tab.texts(css(".partners td")).chunks(3).map(row => row.join(" | ")) == [
      "Aurora Ballet | ann@example.com | 50%",
      "Ballet Boreal | bea@example.com | 37.25%",
      "Dance Theater | Nobody yet | 12.75%",
    ]

    tab.visit("/productions/{cast.id}/additions/{tutus}")
    expect tab.texts(css(".timeline li:first-child p")) == [
      "mia changed the terms",
      "Base budget: $200,000.00 → $210,000.00",
      "City Dance left.",
      "Ballet Boreal: 30% → 37.25%",
      "Representative of Ballet Boreal: bo@example.com → bea@example.com",
      "Dance Theater joined at 12.75%, represented by nobody.",
      "Every answer to “Tutus” was cleared.",
    ]
  })
}

test "only the manager is offered the terms to change, and an invitation to copy" {
  play(() => {
    cast = start_swan_lake()
    address: Text = "/productions/{cast.id}/partners"
    expect not cast.ann.open_tab(address).is_visible("Change the terms")
    tab = cast.mia.open_tab(address)
    tab.click("Copy an invitation")
    expect (tab.copied() else "").ends_with("/productions/{cast.id}")
  })
}

test "amounts are shown in the production's currency" {
  play(() => {
    tab = begin_giselle()
    tab.type("Currency", "eur")
    enter_partner(tab, 2, "Ballet Boreal", "37.5", "")
    tab.click("Start the production")
    expect tab.texts(css(".commitments b")) == ["€56,250.01", "€33,750.00"]
  })
}
