import test_tabs { css, open_blank_tab }
import server/scenarios
import /src/account { sign_in_by_form }
import /src/main { play }
import /src/samples { start_swan_lake }
import ./screens { open_addition }

with scenarios, test_tabs

test "the manager proposes an addition, with a deadline in their own time zone" {
  play(() => {
    cast = start_swan_lake()
    tab = open_blank_tab()
    tab.set_time_zone("America/New_York")
    tab.visit("/productions/{cast.id}")
    sign_in_by_form(tab, "mia", "a-password")
    tab.click("Propose an addition")
    expect tab.value("Deadline") == "2027-03-08T04:00"
    tab.type("Title", "A larger backdrop")
    tab.type("Price, in USD", "12,500.50")
    tab.type("Deadline", "2027-02-28T18:00")
    tab.click("Propose it")
    expect tab.is_visible("That time has already passed. Choose a later one.")

    tab.type("Deadline", "2027-03-04T04:00")
    tab.click("Propose it")
    expect tab.is_visible(
      "The companies need at least 72 hours to answer. Choose a later deadline."
    )

    tab.type("Deadline", "2027-03-05T18:00")
    tab.click("Propose it")
    expect tab.is_visible("$12,500.50") and tab.is_visible("Waiting for 3 answers")
    saved = cast.addition(tab.address().cut_last('/').1 else "")
    expect "{saved.proposal.deadline}".starts_with("2027-03-05T23:00")
  })
}

test "the manager is warned that a new price clears the answers, and it does" {
  play(() => {
    cast = start_swan_lake()
    tab = open_addition(cast, cast.mia, cast.answered_tutus())
    tab.click("Edit")
    tab.type("Deadline", "2027-03-20T12:00")
    expect tab.count(css(".alert")) == 0
    tab.type("Price, in USD", "7,500")
    expect tab.is_visible("Saving will clear 3 answers, and ask every company again.")
    tab.click("Save")
    expect tab.is_visible("$7,500.00")
    expect tab.texts(css(".outcome")) == ["No answer yet", "No answer yet", "No answer yet"]
  })
}

test "a representative isn't offered the manager's forms" {
  play(() => {
    cast = start_swan_lake()
    tab = cast.ann.open_tab("/productions/{cast.id}")
    expect not tab.is_visible("Propose an addition")
    tab.visit("/productions/{cast.id}/propose")
    expect tab.is_visible("Only the production manager, mia, can do that.")
  })
}
