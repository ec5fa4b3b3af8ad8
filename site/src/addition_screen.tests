import test_tabs { css }
import server/scenarios
import /src/addition { Proposal }
import /src/main { play }
import /src/samples { start_busy_swan_lake, start_swan_lake }
import ./screens { open_addition }

with scenarios, test_tabs

test "the overview lists the open additions first, each with its answers" {
  play(() => {
    cast = start_busy_swan_lake()
    tab = cast.ann.open_tab("/productions/{cast.id}")
    expect tab.texts(css(".cards h3")) == ["Backdrop", "Snow", "Tutus", "Horse"]
    expect tab.texts(css(".cards .price")) == ["$3,000.00", "$1,200.00", "$8,000.00", "$400.00"]
    expect tab.texts(css(".stage .badge"))
      == ["Needs your answer", "Approved", "Approved", "Withdrawn"]
    expect tab.texts(css(".outcome")).chunks(3).map(row => row.join(" | ")) == [
      "No answer yet | Would pay $1,800.00 | Would pay $1,200.00",
      "Declined | Dropped at $720.00 | $1,200.00",
      "$5,000.00 | $3,000.00 | Declined",
    ]
    expect tab.texts(css(".deadline")) == ["Deadline: Mar 8, 2027, 5:00 PM (in 1 week)"]
    expect cast.ann.open_tab("/").is_visible("1 awaiting your answer")
    expect cast.bo.open_tab("/").is_visible("1 open addition")
    expect cast.bo.open_tab("/productions/{cast.id}").is_visible("Waiting for 1 answer")
  })
}

test "the open addition with the nearest deadline comes first" {
  play(() => {
    cast = start_swan_lake()
    ids = ["Wings", "Snow", "Horse"].map(title => cast.propose(title, 10))
    snow = cast.addition(ids[1]).proposal
    cast.revise(ids[1], Proposal { ..snow, deadline: snow.deadline - 24h })
    tab = cast.mia.open_tab("/productions/{cast.id}")
    expect tab.texts(css(".cards h3")) == ["Snow", "Wings", "Horse"]
  })
}

test "an addition's screen shows who was dropped in each round" {
  play(() => {
    cast = start_swan_lake()
    tutus = cast.propose("Tutus", 8000)
    cast.back(cast.ann, tutus, 8000)
    cast.back(cast.bo, tutus, 2500)
    cast.back(cast.cy, tutus, 1000)
    tab = cast.mia.open_tab("/productions/{cast.id}")
    tab.click("Tutus")
    expect tab.is_visible("Ready to approve")
    expect tab.texts(css(".outcome"))
      == ["Would pay $8,000.00", "Dropped at $3,000.00", "Dropped at $1,600.00"]
    expect tab.texts(css(".rounds p")) == [
      "Aurora Ballet $4,000.00 · Ballet Boreal $2,400.00 · City Dance $1,600.00",
      "City Dance is over its limit, and is dropped.",
      "Aurora Ballet $5,000.00 · Ballet Boreal $3,000.00",
      "Ballet Boreal is over its limit, and is dropped.",
      "Aurora Ballet $8,000.00",
      "Everyone left can pay.",
    ]
    dropped = css(".rounds li:nth-child(2) .over.company-1")
    expect (tab.attribute(dropped, "style") else "").contains("37.5%")
    expect tab.count(css(".card > .bar span")) == 1
    expect (tab.attribute(css(".card > .bar .company-0"), "style") else "").contains("100%")
  })
}

test "an addition that nobody can pay for says so, and has an empty bar" {
  play(() => {
    cast = start_swan_lake()
    tutus = cast.answered_tutus()
    cast.back(cast.ann, tutus, 100)
    cast.back(cast.bo, tutus, 100)
    tab = open_addition(cast, cast.cy, tutus)
    expect tab.is_visible("Nobody can pay") and tab.count(css(".card > .bar span")) == 0
    expect tab.is_visible(
      "Aurora Ballet and Ballet Boreal are over their limits, and are dropped. Nobody remains."
    )
  })
}
