import test_tabs { BrowserTab, css }
import server/scenarios { becomes_true, checkpoint, set_peer, wait }
import /src/account { joined }
import /src/mailboxes { last_mail }
import /src/main { play }
import /src/samples {
  Retyping, boreal, city, dollars, partner, start_swan_lake, start_with_proposed_tutus, swan_lake,
  with_delta_for_city, with_ends_swapped, with_representative,
}
import /src/terms { Terms }
import ./screens { open_addition, open_partners }

with scenarios, test_tabs

fn buttons(tab: BrowserTab) -> List<Text> { tab.texts(css(".change .row > button")) }

test "everyone sees a waiting change, and only the one who is replaced is asked to accept it" {
  play(() => {
    (cast, _) = start_with_proposed_tutus()
    cast.ask(with_representative(swan_lake(), boreal, "di"))
    ann = cast.ann.open_tab("/productions/{cast.id}")
    ann.click("See what would change")
    expect ann.texts(css(".differences li"))
      == ["Representative of Ballet Boreal: bo@example.com → di@example.com"]
    expect ann.texts(css(".consents span")) == ["Ballet Boreal", "No answer yet"]
    expect buttons(ann).is_empty()

    (bo, mia) = (open_partners(cast, cast.bo), open_partners(cast, cast.mia))
    expect bo.has_text(css(".change"), "mia can put it into effect from Mar 31, 2027")
    expect buttons(bo) == ["Accept", "Refuse"] and mia.is_disabled("Put it into effect")
    bo.click("Accept")
    expect buttons(bo) == ["Refuse"] and bo.is_visible("It's ready for mia to put into effect.")
    expect becomes_true(3s, () => ann.is_visible("Accepted"))
    expect becomes_true(3s, () => mia.is_enabled("Put it into effect"))
    mia.click("Put it into effect")
    expect mia.count(css(".change")) == 0 and mia.is_visible("di@example.com")
  })
}

test "there's no date until the warning is sent, and then it's the one in the mail" {
  play(() => {
    (cast, _) = start_with_proposed_tutus()
    set_peer("smtp", :down)
    cast.ask(with_representative(swan_lake(), boreal, "mia"))
    wait(48h)
    (tab, status) = (open_partners(cast, cast.mia), css(".change [role=status]"))
    expect tab.texts(status) == [
      "The warning to the representative of Ballet Boreal hasn't been sent yet. Their 30 days start when it is, though they can accept or refuse now.",
    ]

    since = checkpoint()
    set_peer("smtp", :ok)
    expect becomes_true(20m, () => tab.has_text(status, "from Apr 2, 2027, 9:"))
    minute = (tab.texts(status)[0].cut_text(" 9:").1 else "").first_bytes(2)
    expect last_mail("bo", since).contains("2027-04-02 at 09:{minute} UTC")
  })
}

test "the screen names those who are still to be warned, and not one who has accepted" {
  play(() => {
    cast = start_swan_lake()
    set_peer("smtp", :down)
    _ = cast.propose("Tutus", 8000)
    cast.ask(with_representative(with_representative(swan_lake(), boreal, "mia"), city, "di"))
    status = css(".change [role=status]")
    ending =
      "hasn't been sent yet. Their 30 days start when it is, though they can accept or refuse now."
    expect open_partners(cast, cast.mia).texts(status)
      == ["The warning to the representatives of Ballet Boreal and City Dance {ending}"]
    cast.accept(cast.cy)
    expect open_partners(cast, cast.mia).texts(status)
      == ["The warning to the representative of Ballet Boreal {ending}"]
  })
}

test "a refusal ends the change, and so does canceling it" {
  play(() => {
    (cast, _) = start_with_proposed_tutus()
    cast.ask(with_representative(swan_lake(), boreal, "di"))
    is_refused = each(true, false)
    tab = open_partners(cast, if is_refused { cast.bo } else { cast.mia })
    tab.click(if is_refused { "Refuse" } else { "Cancel the change" })
    tab.click(if is_refused { "Refuse it" } else { "Yes, cancel it" })
    expect tab.count(css(".change")) == 0 and cast.waiting() is none and cast.terms() == swan_lake()
    tab.click("Overview")
    expect not tab.is_visible("See what would change")
  })
}

test "a change that's swapped under someone's eyes isn't accepted by their next press" {
  play(() => {
    (cast, _) = start_with_proposed_tutus()
    cast.ask(with_representative(swan_lake(), boreal, "di"))
    tab = open_partners(cast, cast.bo)
    cast.ask(with_representative(swan_lake(), boreal, "mia"))
    expect becomes_true(3s, () => tab.has_text(css(".differences"), "mia@example.com"))
    tab.click("Accept")
    expect cast.waiting()?.obstacle is not none
    tab.click("Accept")
    expect cast.waiting() is some(change) and change.obstacle is none
  })
}

test "the form for the terms shows today's, and warns that saving ends the waiting change" {
  play(() => {
    (cast, _) = start_with_proposed_tutus()
    tab = open_partners(cast, cast.mia)
    tab.click("Change the terms")
    expect not tab.has_text(css("form"), "Another change is waiting")
    tab.type("Representative's email 2", "di@example.com")
    tab.click("Save the terms")
    expect tab.is_visible("A change of terms is waiting")
    tab.click("Change the terms")
    expect tab.has_text(css("form"), "Another change is waiting")
    expect tab.value("Representative's email 2") == "bo@example.com"
  })
}

test "the list of productions shows a change to just those whom it still awaits" {
  play(() => {
    (cast, _) = start_with_proposed_tutus()
    cast.ask(with_representative(swan_lake(), boreal, "di"))
    badge = "New terms await your consent"
    tabs = [copy cast.mia, copy cast.ann, copy cast.bo].map(who => who.open_tab("/"))
    expect tabs.map(tab => tab.is_visible(badge)) == [false, false, true]
    cast.accept(cast.bo)
    expect becomes_true(3s, () => not tabs[2].is_visible(badge))
  })
}

// This leaves out the badge on the reader's own company.
fn base_shares(tab: BrowserTab) -> List<Text> {
  tab.texts(css(".base-shares td")).chunks(3).map(row => row.join(" | ").replace(" You", ""))
}

test "everyone sees each company's base share before and after a new budget" {
  play(() => {
    cast = start_swan_lake()
    cast.approve(cast.answered_tutus())
    cast.ask(Terms { ..swan_lake(), budget: dollars(208_000) })
    cast.accept(cast.ann)
    tab = open_partners(cast, [copy cast.mia, copy cast.ann, copy cast.cy][each(0..3)])
    expect base_shares(tab) == [
      "Aurora Ballet | $100,000.00 | $104,000.00",
      "Ballet Boreal | $60,000.00 | $62,400.00",
      "City Dance | $40,000.00 | $41,600.00",
    ]
    expect tab.texts(css(".consents .status")) == ["Accepted", "No answer yet", "No answer yet"]
    expect tab.is_visible("It can't be put into effect until everyone who is asked has accepted.")
  })
}

test "a change shows who would join and leave, and a new order" {
  play(() => {
    (cast, _) = start_with_proposed_tutus()
    partners = [
      partner(4, "Dance Theater", 15, "di"),
      partner(2, "Ballet Boreal", 35, "bo"),
      partner(1, "Aurora Ballet", 50, "ann"),
    ]
    cast.ask(Terms { ..swan_lake(), partners })
    tab = open_partners(cast, cast.mia)
    expect base_shares(tab) == [
      "Aurora Ballet | $100,000.00 | $100,000.00",
      "Ballet Boreal | $60,000.00 | $70,000.00",
      "City Dance | $40,000.00 | Not a partner",
      "Dance Theater | Not a partner | $30,000.00",
    ]
    expect tab.texts(css(".differences li")) == [
      "City Dance would leave.",
      "Dance Theater would join at 15%, represented by di@example.com.",
      "Ballet Boreal: 30% → 35%",
      "New order: Dance Theater, Ballet Boreal, Aurora Ballet",
    ]
  })
}

// ## Companies that are typed over

// The companies in this part of the screen that are marked as the reader's.
fn marked(tab: BrowserTab, part: Literal) -> List<Text> {
  tab.texts(css("{part} .company"))
    .filter_map(it => it.strip_suffix(" You").map(name => Text(name)))
}

test "companies that swap rows in the form are each shown their own share, and then owe it" {
  play(() => {
    (cast, _) = start_with_proposed_tutus()
    mia = open_partners(cast, cast.mia)
    mia.click("Change the terms")
    for (row, company, name) in [(1, "City Dance", "cy"), (3, "Aurora Ballet", "ann")] {
      mia.type("Company {row}", company)
      mia.type("Representative's email {row}", "{name}@example.com")
    }

    mia.click("Save the terms")
    tab = open_partners(cast, cast.cy)
    expect base_shares(tab) == [
      "Aurora Ballet | $100,000.00 | $40,000.00",
      "Ballet Boreal | $60,000.00 | $60,000.00",
      "City Dance | $40,000.00 | $100,000.00",
    ]
    expect marked(tab, ".base-shares") == ["City Dance"]
    lines: List<Text> = [
      "City Dance: 20% → 50%",
      "Aurora Ballet: 50% → 20%",
      "New order: City Dance, Ballet Boreal, Aurora Ballet",
    ]
    expect tab.texts(css(".differences li")) == lines

    cast.accept_all()
    cast.put_into_effect()
    expect cast.owed()
      == [("City Dance", 100_000_00), ("Ballet Boreal", 60_000_00), ("Aurora Ballet", 40_000_00)]
    tab.click("History")
    expect tab.texts(css(".timeline > li:first-child .particular")) == lines
  })
}

test "companies that are retyped in another order, with their percentages, keep their shares" {
  play(() => {
    (cast, _) = start_with_proposed_tutus()
    cast.ask(with_ends_swapped(20, 50))
    tab = open_partners(cast, cast.cy)
    expect base_shares(tab) == [
      "Aurora Ballet | $100,000.00 | $100,000.00",
      "Ballet Boreal | $60,000.00 | $60,000.00",
      "City Dance | $40,000.00 | $40,000.00",
    ]
    expect tab.texts(css(".differences li"))
      == ["New order: City Dance, Ballet Boreal, Aurora Ballet"]
  })
}

test "a company that's typed over is shown leaving, and the new one joining" {
  play(() => {
    (cast, _) = start_with_proposed_tutus()
    cast.ask(with_delta_for_city())
    tab = open_partners(cast, cast.cy)
    expect base_shares(tab) == [
      "Aurora Ballet | $100,000.00 | $100,000.00",
      "Ballet Boreal | $60,000.00 | $60,000.00",
      "City Dance | $40,000.00 | Not a partner",
      "Delta Dance | Not a partner | $40,000.00",
    ]
    expect marked(tab, ".base-shares") == ["City Dance"]
    expect tab.texts(css(".differences li")) == [
      "City Dance would leave.",
      "Delta Dance would join at 20%, represented by di@example.com.",
    ]
  })
}

test "an old answer is marked for its own company's representative, and not for its row's" {
  play(() => {
    (cast, di) = (start_swan_lake(), joined("di"))
    tutus = cast.answered_tutus()
    cast.withdraw(tutus)
    is_swapped = each(true, false)
    cast.amend(if is_swapped { with_ends_swapped(20, 50) } else { with_delta_for_city() })
    reader = if is_swapped { cast.cy } else { di }
    tab = open_addition(cast, reader, tutus)
    expect tab.count(css(".standings .company")) == 3
    expect marked(tab, ".standings").join(", ") == if is_swapped { "City Dance" } else { "" }
  })
}

fn in_dollars(cents: Int?) -> Text {
  sum = cents else return "Not a partner"
  "${(sum / 100).with_commas()}.{(sum % 100).zero_pad(2)}"
}

// The figures in the lines that begin with this company's name.
fn percentages_of(company: Str, lines: [Text]) -> List<Text> {
  own = lines.filter(line => line.starts_with(company)).join(" ").replace(",", "")
  own.split(' ').list().filter(word => word.ends_with("%")).map(word => Text(word))
}

test "whatever is typed where, each company is shown what it has, and what it then gets" (
  typed: Retyping,
) {
  set_time_limit(2m)
  (was, now) = (swan_lake(), typed.terms())
  if was == now { return }
  joining = now.partners.filter(partner => not was.partners.any(it => it.name == partner.name))
  names = (was.partners + joining).map(it => Text(it.name))
  play(() => {
    (cast, _) = start_with_proposed_tutus()
    cast.ask(now)
    tab = open_partners(cast, cast.cy)
    (table, lines) = (base_shares(tab), tab.texts(css(".differences li")))
    expect marked(tab, ".base-shares") == ["City Dance"]
    expect not lines.any(line => line.starts_with("Representative"))
    for name in names {
      (from, to) = (percent_in(was, name), percent_in(now, name))
      is_unchanged = to is none or to == from
      expect percentages_of(name, lines)
        == [from, to].filter_map(it => if is_unchanged { none } else { it })
    }

    today = names.map(name => "{name} | {in_dollars(cast.base_share_of(name))}")
    cast.accept_all()
    cast.put_into_effect()
    expect table
      == List.filled_by(names.size, i => "{today[i]} | {in_dollars(cast.base_share_of(names[i]))}")
  })
}

fn percent_in(terms: Terms, company: Str) -> Text? {
  found = try terms.partners.first_where(it => it.name == company)
  "{F64(found.percent.units) / 100.0}%".replace(".0%", "%")
}
