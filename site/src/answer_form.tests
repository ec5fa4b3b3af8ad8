import test_tabs { css }
import server/scenarios { becomes_true, wait }
import /src/account { joined }
import /src/main { play }
import /src/samples { proposal, start_swan_lake }
import ./screens { open_addition }

with scenarios, test_tabs

const limit_field = "The most you'd pay, in USD"

test "a representative backs an addition with a suggested limit, and later declines it" {
  play(() => {
    cast = start_swan_lake()
    tutus = cast.propose("Tutus", 8000)
    cast.back(cast.ann, tutus, 7777)
    cast.decline(cast.cy, tutus)
    tab = open_addition(cast, cast.bo, tutus)
    tab.click("Back it")
    expect tab.texts(css(".suggestions b")) == ["$2,400.00", "$3,000.00", "$8,000.00"]
    tab.click("$3,000.00 without those who declined")
    tab.type("Comment for the partners (optional)", "Only in white")
    tab.click("Save my answer")
    expect tab.is_visible("You back this, up to $3,000.00.") and tab.value(limit_field) == "3,000"
    expect tab.texts(css(".outcome")) == ["Would pay $5,000.00", "Would pay $3,000.00", "Declined"]
    expect open_addition(cast, cast.mia, tutus).texts(css("q")) == ["Only in white"]
    expect not tab.received_text().contains("7,777")

    tab.click("Decline")
    tab.click("Save my answer")
    expect tab.is_visible("You've declined this, and won't pay for it.")
    expect cast.outcomes(tutus) == [:dropped(8000_00), :declined, :declined]
  })
}

test "a backer who is dropped is told why, and gets back in by raising their limit" {
  play(() => {
    cast = start_swan_lake()
    tutus = cast.answered_tutus()
    cast.back(cast.bo, tutus, 2999)
    tab = open_addition(cast, cast.bo, tutus)
    expect tab.has_text(css(".answer .alert"), "your share would be $3,000.00")
    tab.type(limit_field, "3000")
    tab.click("Save my answer")
    expect tab.count(css(".answer .alert")) == 0 and cast.outcomes(tutus)[1] == :pays(3000_00)
  })
}

test "a missing choice, or a limit that could be misread, is explained and not saved" {
  play(() => {
    cast = start_swan_lake()
    tutus = cast.propose("Tutus", 8000)
    tab = open_addition(cast, cast.bo, tutus)
    tab.click("Save my answer")
    expect tab.count(css(".field-error")) == 1
    tab.click("Back it")
    tab.type(limit_field, "2400,50")
    tab.click("Save my answer")
    expect tab.has_text(css("form"), "such as 12,500 or 99.95")
    expect cast.outcomes(tutus)[1] is :waiting
  })
}

test "a new price empties the form of someone who had answered" {
  play(() => {
    cast = start_swan_lake()
    tutus = cast.answered_tutus()
    tab = open_addition(cast, cast.bo, tutus)
    expect tab.is_checked("Back it")
    cast.revise(tutus, proposal("Tutus", 9000))
    expect becomes_true(3s, () => tab.is_visible("$9,000.00"))
    expect tab.is_visible("The earlier answers were cleared, so everyone is being asked again.")
    expect not tab.is_checked("Back it")
  })
}

test "what's typed for one company doesn't stay in the form for another" {
  play(() => {
    cast = start_swan_lake()
    tab = open_addition(cast, cast.cy, cast.propose("Tutus", 8000))
    tab.click("Back it")
    tab.type(limit_field, "8000")
    cast.appoint(["cy", "bo", "ann"])
    expect becomes_true(3s, () => tab.is_visible("Answer for Aurora Ballet"))
    expect not tab.is_checked("Back it")
  })
}

test "an answer that a new price overtakes isn't saved, and its giver is told" {
  play(() => {
    cast = start_swan_lake()
    tutus = cast.propose("Tutus", 8000)
    tab = open_addition(cast, cast.bo, tutus)
    tab.click("Back it")
    tab.type(limit_field, "9,999")
    tab.set_network(:late_request(2s))
    tab.click("Save my answer")
    cast.revise(tutus, proposal("Tutus", 9000))
    expect becomes_true(10s, () => tab.has_text(css("body"), "your answer wasn't saved"))
    expect cast.outcomes(tutus)[1] is :waiting
  })
}

test "an answer is saved whatever the network does" {
  play(() => {
    cast = start_swan_lake()
    tutus = cast.propose("Tutus", 8000)
    tab = open_addition(cast, cast.bo, tutus)
    tab.click("Decline")
    tab.set_network(each(:lost_request(1), :lost_reply(1), :repeat(5s)))
    tab.click("Save my answer")
    wait(45s)
    expect tab.is_visible("You've declined this, and won't pay for it.")
    expect not tab.has_text(css("body"), "wasn't saved")
  })
}

test "there's no form for the manager, or once the addition is approved" {
  play(() => {
    cast = start_swan_lake()
    tutus = cast.answered_tutus()
    expect not open_addition(cast, cast.mia, tutus).is_visible("Save my answer")
    cast.approve(tutus)
    expect not open_addition(cast, cast.bo, tutus).is_visible("Save my answer")
  })
}

test "a successor is told that the company's decline stands, until everyone is asked again" {
  play(() => {
    (cast, di) = (start_swan_lake(), joined("di"))
    tutus = cast.answered_tutus()
    cast.appoint(["ann", "bo", "di"])
    tab = open_addition(cast, di, tutus)
    expect tab.has_text(css(".answer"), "declined this before you took over")
    expect not tab.is_visible("Save my answer")

    cast.withdraw(tutus)
    cast.reopen(tutus)
    expect becomes_true(3s, () => tab.is_visible("Save my answer"))
    cast.back(di, tutus, 8000)
    expect cast.outcomes(tutus) == [:waiting, :waiting, :pays(8000_00)]
  })
}
