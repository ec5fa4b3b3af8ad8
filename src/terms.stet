// What the partners agreed: the base budget, and each company's percentage of it. A form shows the
// message that follows each `where`.
import email { Email }
import unicode
import ../share/lists { has_repeats }
import ../share/money { Amount, Currency }
import ./fair_terms

pub type Title = Text
  where not it.is_blank() and it.char_count() <= 100, "Enter a title of up to 100 characters."

pub type CompanyName = Text
  where not it.is_blank() and it.char_count() <= 60, "Enter a name of up to 60 characters."

pub type Hundredths = Decimal(2)
pub type Percent = Hundredths where 0 < it <= 100, "Enter a percentage from 0.01 to 100."

// The page makes up a partner's id, which only has to differ from the others in its production.
pub data Partner { key id: Int, name: CompanyName, percent: Percent, representative: Email? }

// Whose money an entry is. Typing over a name is one way to replace a company, so a partner with a
// new name is another company, even if it keeps its id.
pub data Company { id: Int, name: CompanyName }

pub fn Partner.company(self) -> Company { Company { id: @id, name: @name } }

pub data Terms { title: Title, currency: Currency, budget: Amount, partners: List<Partner> }
  where 2 <= partners.size <= 12, "A production needs from 2 to 12 partners.",
    partners.sum(partner => partner.percent.units) == 10_000,
    "The percentages have to add up to 100.",
    not has_repeats(partners.map(partner => partner.id)), "Two partners have the same id.",
    not has_repeats(partners.map(partner => unicode.name_key(partner.name))),
    "Two partners have the same name.",
    not has_repeats(partners.filter_map(partner => partner.representative)),
    "Each company needs a different representative."

// Whether these differ in nothing but their titles and their representatives.
pub fn Terms.costs_the_same_as(self, other: Terms) -> Bool {
  claim if result { fair_terms.has_same_shares(self, other) }

  @currency == other.currency
    and @budget == other.budget
    and @partners.map(without_representative) == other.partners.map(without_representative)
}

fn without_representative(partner: Partner) -> Partner {
  Partner { ..partner, representative: none }
}

// The company that the person with this address answers for.
pub fn Terms.represented_by(self, address: Email?) -> Partner? {
  claim if result is some(partner) { address is not none and partner.representative == address }

  if address is none { return none }
  @partners.first_where(partner => partner.representative == address)
}

// This is none if the company has been removed or renamed.
pub fn Terms.partner_for(self, company: Company) -> Partner? {
  @partners.first_where(partner => partner.company() == company)
}
