// The production that most tests start from.
import email { Email }
import time
import server/scenarios { TestClient }
import ../share/money { Amount }
import ./account { joined }
import ./addition { Proposal }
import ./additions
import ./productions
import ./shown { ShownAddition }
import ./terms { CompanyName, Partner, Percent, Terms, Title }

pub fn dollars(whole: Int) -> Amount { Amount { cents: whole * 100 } }

pub fn address(name: Str) -> Email {
  Email.read("{name}@example.com") else panic("that's an address")
}

pub fn partner(id: Int, name: CompanyName, percent: Percent, representative: Str) -> Partner {
  Partner { id, name, percent, representative: address(representative) }
}

pub fn swan_lake() -> Terms {
  Terms {
    title: "Swan Lake",
    currency: :usd,
    budget: dollars(200_000),
    partners: [
      partner(1, "Aurora Ballet", 50, "ann"),
      partner(2, "Ballet Boreal", 30, "bo"),
      partner(3, "City Dance", 20, "cy"),
    ],
  }
}

// A scene starts on March 1, so this leaves a week to answer.
pub fn proposal(title: Title, price: Int) -> Proposal {
  deadline = time.parse("2027-03-08T17:00:00Z") else panic("that's a time")
  Proposal { title, details: "", price: dollars(price), deadline }
}

// Mia manages Swan Lake, and the others represent the companies that share their initials.
pub data Cast { id: Text, mia: TestClient, ann: TestClient, bo: TestClient, cy: TestClient }

pub fn start_swan_lake() -> Cast {
  mia = joined("mia")
  id = mia.send(Server.productions.start(swan_lake()))
  Cast { id, mia, ann: joined("ann"), bo: joined("bo"), cy: joined("cy") }
}

// Returns the addition's id.
pub fn Cast.propose(self, title: Title, price: Int) -> Text {
  @mia.send(Server.additions.propose(@id, proposal(title, price)))
}

pub fn Cast.addition(self, id: Str) -> ShownAddition { @mia.send(Server.additions.one(@id, id)) }
