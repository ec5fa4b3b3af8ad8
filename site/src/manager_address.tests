import test_tabs { css }
import server/scenarios { checkpoint, wait }
import /src/account { joined, joined_as }
import /src/mailboxes { last_mail, mail_to }
import /src/main { play }
import /src/samples { read_everything, start_swan_lake }

with scenarios, test_tabs

test "a stranger who takes the manager's name is told apart by their address" {
  play(() => {
    (real, di) = (start_swan_lake(), joined("di"))
    (fake, since) = (real.copied_by(joined_as("mia", "eve@example.com")), checkpoint())
    tutus = real.propose("Tutus", 8000)
    wait(30s)
    fake.call_for(100)
    wait(30s)
    mails = mail_to("cy", since)
    expect mails.size == 2 and mails[1].body.contains("USD 40,000.00 to pay")
    expect mails[0].body.contains("mia@example.com") and mails[1].body.contains("eve@example.com")

    tab = real.cy.open_tab("/")
    expect tab.texts(css(".playbills .manager-address b")) == ["eve@example.com", "mia@example.com"]
    for (id, address) in [(copy fake.id, "eve@example.com"), (copy real.id, "mia@example.com")] {
      tab.visit("/productions/{id}/payments")
      expect tab.has_text(css(".masthead"), "Managed by mia")
      expect tab.texts(css(".manager-address")) == ["The manager signs in as {address}"]
      refusals = read_everything(di, id, tutus).map(it => (it.status(), it.body))
      expect refusals.all(it => it.0 == 404)
      expect refusals == read_everything(di, "missing", tutus).map(it => (it.status(), it.body))
    }
  })
}

// The last three can sign in, though they can't be named as representatives. Two of them have a
// Cyrillic letter, which makes them look like Mia's.
test "whatever the manager's address, it's in full in the mail and on every screen of a phone" {
  set_time_limit(3m)
  (address, is_plain) = each<(Text, Bool)>(
    ("{"w".repeat(64)}@{"w".repeat(63)}.example.com", true),
    ("a/b@example.com", true),
    ("m\u{456}a@example.com", false),
    ("mia@ex\u{430}mple.com", false),
  )
  said = "signs in as {address}{if is_plain { "" } else { caution }}"
  play(() => {
    (cast, since) = (start_swan_lake().copied_by(joined_as("mia", address)), checkpoint())
    tutus = cast.propose("Tutus", 8000)
    wait(30s)
    expect last_mail("cy", since).lines()[0] == "This production's manager {said}"

    tab = cast.cy.open_tab("/")
    tab.resize(390, 800)
    expect tab.texts(css(".manager-address"))[0] == "The manager {said}"
    expect not tab.overflows_horizontally(css(".manager-address, html"))
    sections: List<Text> = [
      "ledger",
      "payments",
      "turns",
      "partners",
      "history",
      "additions/{tutus}",
    ]
    for path in ["/productions/{cast.id}"] + sections.map(it => "/productions/{cast.id}/{it}") {
      tab.visit(path)
      expect tab.texts(css(".manager-address")) == ["The manager {said}"]
      expect not tab.overflows_horizontally(css(".manager-address, html"))
    }
  })
}

const caution = " (which isn't plain ASCII, so it may only look like an address that you know)"
