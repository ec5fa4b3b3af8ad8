import test_tabs { css }
import server/scenarios { checkpoint, wait }
import /src/account { joined, joined_as }
import /src/main { play }
import /src/samples { read_everything, start_swan_lake }

with scenarios, test_tabs

test "a stranger who takes the manager's name is told apart by their address" {
  play(() => {
    (real, di) = (start_swan_lake(), joined("di"))
    (fake, since) = (real.copied_by(joined_as("mia", "eve@example.com")), checkpoint())
    tutus = real.propose("Tutus", 8000)
    wait(30s)
    fake.call_for(100)
    wait(30s)
    mails = since.outgoing_calls("MAIL cy@example.com")
    expect mails.size == 2 and mails[1].body.contains("USD 40,000.00 to pay")
    expect mails[0].body.contains("mia@example.com") and mails[1].body.contains("eve@example.com")

    tab = real.cy.open_tab("/")
    expect tab.texts(css(".playbills .manager-address b")) == ["eve@example.com", "mia@example.com"]
    for (id, address) in [(copy fake.id, "eve@example.com"), (copy real.id, "mia@example.com")] {
      tab.visit("/productions/{id}/payments")
      expect tab.has_text(css(".masthead"), "Managed by mia")
      expect tab.texts(css(".manager-address")) == ["The manager signs in as {address}"]
      refusals = read_everything(di, id, tutus).map(it => (it.status(), it.body))
      expect refusals.all(it => it.0 == 404)
      expect refusals == read_everything(di, "missing", tutus).map(it => (it.status(), it.body))
    }
  })
}
