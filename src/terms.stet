// What the partners agreed: the base budget, and each company's percentage of it. A form shows the
// message that follows each `where`.
import email { Email }
import unicode
import ../share/lists { has_repeats }
import ../share/money { Amount, Currency }
import ./fair_terms

pub type Title = Text
  where not it.is_blank() and it.char_count() <= 100, "Enter a title of up to 100 characters."

pub type CompanyName = Text
  where not it.is_blank() and it.char_count() <= 60, "Enter a name of up to 60 characters."

pub type Hundredths = Decimal(2)
pub type Percent = Hundredths where 0 < it <= 100, "Enter a percentage from 0.01 to 100."

// The page makes up a partner's id, which only has to differ from the others in its production.
pub data Partner { key id: Int, name: CompanyName, percent: Percent, representative: Email? }

pub data Terms { title: Title, currency: Currency, budget: Amount, partners: List<Partner> }
  where 2 <= partners.size <= 12, "A production needs from 2 to 12 partners.",
    partners.sum(partner => partner.percent.units) == 10_000,
    "The percentages have to add up to 100.",
    not has_repeats(partners.map(partner => partner.id)), "Two partners have the same id.",
    not has_repeats(partners.map(partner => unicode.name_key(partner.name))),
    "Two partners have the same name.",
    not has_repeats(partners.filter_map(partner => partner.representative)),
    "Each company needs a different representative."

// Whether these differ in nothing but their titles and their representatives.
pub fn Terms.costs_the_same_as(self, other: Terms) -> Bool {
  claim if result { fair_terms.has_same_shares(self, other) }

  @currency == other.currency
    and @budget == other.budget
    and @partners.map(without_representative) == other.partners.map(without_representative)
}

fn without_representative(partner: Partner) -> Partner {
  Partner { ..partner, representative: none }
}

// The company that the person with this address answers for.
pub fn Terms.represented_by(self, address: Email?) -> Partner? {
  claim if result is some(partner) { address is not none and partner.representative == address }

  if address is none { return none }
  @partners.first_where(partner => partner.representative == address)
}

// ## Which company is which
// A partner's id belongs to its row of the form, and the manager can type any name over that row.
// The server can't tell a corrected name from another company. So there are three ways to go.
//
// - By id and name together, for whatever outlasts a change of terms: entries, the amounts in a
//   call, and stakes in an addition. A partner with a new name or a new row is another company, so
//   no company gets another's money or its bill.
// - By id alone, within today's terms, where each id has one name. A representative's place is a
//   row too. A turn is saved under just an id, and an approved share is added up by one. That's
//   safe only because a company with either has to keep both its id and its name.
// - By name alone, for what a reader is shown, since they don't see ids. That's a change's table
//   and its lines, the history, a company's color, and "You".
//
// The page can't call these methods, so site/src/company.stet has its own. The rules, the claims
// and the fair files spell the comparison out on purpose, so that a slip here can't be in both.

pub data Company { id: Int, name: CompanyName }

pub fn Partner.company(self) -> Company { Company { id: @id, name: @name } }

// This takes the two parts, since a stake has them as fields of its own.
pub fn Partner.is_company(self, id: Int, name: Str) -> Bool { @id == id and @name == name }

pub fn Terms.has_company(self, id: Int, name: Str) -> Bool {
  @partners.any(partner => partner.is_company(id, name))
}

// This is none if the company has left.
pub fn Terms.partner_for(self, company: Company) -> Partner? {
  @partners.first_where(partner => partner.is_company(company.id, company.name))
}

pub fn Terms.partner_with_id(self, id: Int) -> Partner? {
  @partners.first_where(partner => partner.id == id)
}
