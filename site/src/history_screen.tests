import test_tabs { css }
import server/scenarios
import /src/main { play }
import /src/samples {
  boreal, proposal, start_swan_lake, start_with_proposed_tutus, swan_lake, with_representative,
}
import ./screens { open_addition }

with scenarios, test_tabs

test "the history says who approved the tutus, and all that led to it" {
  play(() => {
    cast = start_swan_lake()
    tutus = cast.propose("Tutus", 9000)
    cast.decline(cast.ann, tutus)
    cast.revise(tutus, proposal("Tutus", 8000))
    for who in [copy cast.ann, copy cast.bo] { cast.back(who, tutus, 7654) }
    cast.decline(cast.cy, tutus)
    cast.approve(tutus)
    cast.withdraw(cast.propose("Horse", 400))

    tab = cast.cy.open_tab("/productions/{cast.id}")
    tab.click("History")
    expect tab.texts(css(".timeline p")) == [
      "mia withdrew Horse",
      "mia proposed Horse",
      "Price: $400.00",
      "mia approved Tutus",
      "Aurora Ballet pays $5,000.00",
      "Ballet Boreal pays $3,000.00",
      "cy of City Dance declined Tutus",
      "bo of Ballet Boreal backed Tutus",
      "ann of Aurora Ballet backed Tutus",
      "mia edited Tutus",
      "Price: $9,000.00 → $8,000.00",
      "Every answer was cleared.",
      "ann of Aurora Ballet declined Tutus",
      "mia proposed Tutus",
      "Price: $9,000.00",
      "mia started the production",
    ]

    tab.click(css(".approval a"))
    headlines = tab.texts(css(".headline"))
    expect headlines.size == 7 and headlines[0] == "mia approved it"
  })
}

test "a long history's second page starts where the first one ends" {
  play(() => {
    cast = start_swan_lake()
    for number in 1..=51 { _ = cast.propose("Swan {number}", 10) }
    tab = cast.mia.open_tab("/productions/{cast.id}/history")
    expect tab.texts(css(".headline")).last() == "mia proposed Swan 2"
    tab.click("Older")
    expect tab.texts(css(".headline")) == ["mia proposed Swan 1", "mia started the production"]
  })
}

test "an addition's own history has pages too, and its answer form is on each" {
  play(() => {
    cast = start_swan_lake()
    tutus = cast.propose("Tutus", 8000)
    for _ in 0..50 { cast.decline(cast.cy, tutus) }
    tab = open_addition(cast, cast.ann, tutus)
    expect tab.count(css(".headline")) == 50
    tab.click("Older")
    expect tab.texts(css(".headline")) == ["mia proposed it"] and tab.is_visible("Save my answer")
    tab.click("Newest")
    expect tab.count(css(".headline")) == 50
  })
}

test "the history has every step of a change of terms" {
  play(() => {
    (cast, _) = start_with_proposed_tutus()
    reseated = with_representative(swan_lake(), boreal, "di")
    cast.ask(reseated)
    for _ in 0..2 { cast.accept(cast.bo) }
    cast.refuse(cast.bo)
    cast.ask(reseated)
    cast.cancel()
    for _ in 0..2 { cast.ask(reseated) }
    scenarios.wait(1s)  // for the warning
    scenarios.move_clock(24h * 30)
    later = cast.signed_in_again()
    later.put_into_effect()

    tab = later.ann.open_tab("/productions/{cast.id}/history")
    expect tab.texts(css(".headline")) == [
      "mia changed the terms",
      "mia asked to change the terms",
      "mia ended the waiting change of terms, by saving another",
      "mia asked to change the terms",
      "mia canceled the change of terms",
      "mia asked to change the terms",
      "bo of Ballet Boreal refused the change of terms",
      "bo of Ballet Boreal accepted the change of terms",
      "mia asked to change the terms",
      "mia proposed Tutus",
      "mia started the production",
    ]

    expect tab.texts(css(".particular"))[..3] == [
      "Representative of Ballet Boreal: bo@example.com → di@example.com",
      "No answer came from Ballet Boreal in 30 days.",
      "Representative of Ballet Boreal: bo@example.com → di@example.com",
    ]
  })
}
