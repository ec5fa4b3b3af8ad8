import test_tabs { css }
import server/scenarios { becomes_true, wait }
import /src/main { play }
import /src/samples { start_swan_lake }
import ./screens { open_addition }

with scenarios, test_tabs

test "the manager approves an addition, reopens it, and withdraws it" {
  play(() => {
    cast = start_swan_lake()
    address: Text = "/productions/{cast.id}/additions/{cast.answered_tutus()}"
    expect cast.ann.open_tab(address).count(css(".decision button")) == 0
    tab = cast.mia.open_tab(address)
    tab.click("Approve")
    expect tab.is_visible("This commits Aurora Ballet to $5,000.00 and Ballet Boreal to $3,000.00.")
    tab.click("Approve it")
    expect tab.is_visible("Approved")
    expect tab.texts(css(".outcome")) == ["$5,000.00", "$3,000.00", "Declined"]

    tab.click("Reopen")
    tab.click("Reopen it")
    expect tab.is_visible("Waiting for 3 answers") and tab.is_disabled("Approve")
    tab.click("Withdraw")
    tab.click("Withdraw it")
    expect tab.is_visible("mia withdrew this, so nobody pays for it.")
  })
}

test "an approval is refused if an answer changes while the manager is confirming it" {
  play(() => {
    cast = start_swan_lake()
    tutus = cast.answered_tutus()
    tab = open_addition(cast, cast.mia, tutus)
    tab.click("Approve")
    cast.decline(cast.bo, tutus)
    wait(each(0s, 5s))
    tab.click("Approve it")
    expect tab.has_text(css("body"), "changed since")
    expect cast.addition(tutus).stage is :open
  })
}

test "Approve comes on by itself when the deadline passes" {
  play(() => {
    cast = start_swan_lake()
    tutus = cast.propose("Tutus", 8000)
    cast.back(cast.ann, tutus, 8000)
    wait(24h * 7 + 7h + 59m)
    tab = open_addition(cast, cast.mia, tutus)
    expect tab.is_disabled("Approve")
      and tab.has_text(css(".decision"), "every company has answered")
    expect becomes_true(2m, () => tab.is_enabled("Approve"))
  })
}
