import test_tabs { BrowserTab, css }
import server/scenarios
import /src/main { play }
import /src/samples { start_swan_lake, turn_of }

with scenarios, test_tabs

fn add_turn(tab: BrowserTab, first_day: Str, last_day: Str) {
  tab.type("Company", "Ballet Boreal")
  tab.type("First day", first_day)
  tab.type("Last day", last_day)
  tab.click("Add the turn")
}

test "the manager adds a turn after two mistakes, sees it drawn to scale, and removes another" {
  play(() => {
    cast = start_swan_lake()
    cast.add_turn(turn_of(1, "2027-10-01", "2027-10-10"))
    tab = cast.mia.open_tab("/productions/{cast.id}/turns")
    add_turn(tab, "2027-10-20", "2027-10-16")
    expect tab.has_text(css("form"), "The last day can't be before the first.")
    add_turn(tab, "2027-10-10", "2027-10-20")
    expect tab.has_text(css("form"), "Aurora Ballet already has the production")
    add_turn(tab, "2027-10-16", "2027-10-20")
    expect tab.texts(css(".turns .company")) == ["Aurora Ballet", "Ballet Boreal"]
    expect tab.texts(css(".dates"))
      == ["Oct 1, 2027 to Oct 10, 2027 · 10 days", "Oct 16, 2027 to Oct 20, 2027 · 5 days"]
    style = tab.attribute(css(".days .company-1"), "style") else ""
    expect style.contains("left: 75%") and style.contains("width: 25%")

    tab.click("Remove the turn from Oct 1, 2027")
    tab.click("Remove it")
    expect tab.texts(css(".turns .company")) == ["Ballet Boreal"]
    tab.click("History")
    expect tab.texts(css(".timeline li:first-child p"))
      == ["mia removed a turn", "Aurora Ballet, Oct 1, 2027 to Oct 10, 2027"]
  })
}

test "a representative sees the turns, but has no way to change them" {
  play(() => {
    cast = start_swan_lake()
    tab = cast.ann.open_tab("/productions/{cast.id}/turns")
    expect tab.is_visible("No turns have been arranged yet.")
    cast.add_turn(turn_of(1, "2027-10-01", "2027-10-01"))
    tab.reload()
    expect tab.texts(css(".dates")) == ["Oct 1, 2027 · 1 day"]
      and tab.count(css("main button")) == 0
  })
}
