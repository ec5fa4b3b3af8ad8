import test_tabs { css }
import server/scenarios { anonymous }
import ./account { joined, signed_in }
import ./main { play }
import ./people { invited }
import ./samples { partner, start_swan_lake, swan_lake }

with scenarios

test "a production is listed for its manager and its representatives, and for nobody else" {
  play(() => {
    cast = start_swan_lake()
    (managed, represented) = (
      cast.mia.send(Server.productions.list(none)).summaries,
      cast.bo.send(Server.productions.list(none)).summaries,
    )
    expect managed.map(it => (it.id, it.is_manager, it.own_company)) == [(cast.id, true, none)]
    expect represented[0].own_company == "Ballet Boreal" and not represented[0].is_manager
    expect joined("mal").send(Server.productions.list(none)).summaries.is_empty()
    expect signed_in("admin").send(Server.productions.list(none)).summaries.is_empty()
    expect anonymous().send(Server.productions.list(none)) fails e and e.kind is :signed_out
  })
}

test "a representative is recognized however they got their account, or spelled their address" {
  play(() => {
    _ = joined("mia").send(Server.productions.start(swan_lake()))
    expect joined("ANN").send(Server.productions.list(none)).summaries[0].own_company
      == "Aurora Ballet"
    expect invited("bo").0.send(Server.productions.list(none)).summaries[0].own_company
      == "Ballet Boreal"
  })
}

test "a manager who also represents a company has the production listed once" {
  play(() => {
    ann = joined("ann")
    _ = ann.send(Server.productions.start(swan_lake()))
    listed = ann.send(Server.productions.list(none)).summaries
    expect listed.size == 1 and listed[0].is_manager and listed[0].own_company == "Aurora Ballet"
  })
}

test "the newest production is listed first, whether it's managed or represented" {
  play(() => {
    cast = start_swan_lake()
    managed = cast.ann.send(Server.productions.start(swan_lake()))
    represented = cast.mia.send(Server.productions.start(swan_lake()))
    expect cast.ann.send(Server.productions.list(none)).summaries.map(it => it.id)
      == [represented, managed, cast.id]
  })
}

test "each production is on one page, whether someone manages it, represents a company or both"
    with test_tabs {
  count = each(24, 25, 48, 55)
  play(() => {
    (ann, mia) = (joined("ann"), joined("mia"))
    for number in 1..=count {
      var terms = Terms { ..swan_lake(), title: "Swan {number}" }
      if number % 5 == 1 { terms.partners[0] = partner(1, "Aurora Ballet", 50, "di") }
      manager = if number % 5 <= 1 { copy ann } else { copy mia }
      _ = manager.send(Server.productions.start(terms))
    }

    tab = ann.open_tab("/")
    var pages: List<List<Text>> = [tab.texts(css(".playbills h2"))]
    while tab.is_visible("Older") {
      tab.click("Older")
      pages.push(tab.texts(css(".playbills h2")))
    }

    titles = List.filled_by(count, i => "Swan {count - i}")
    expect pages.map(page => page.join(", ")) == titles.chunks(24).map(page => page.join(", "))
  })
}
