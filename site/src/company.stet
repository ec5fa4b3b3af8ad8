// How the page tells one company from another, and shows it. src/terms.stet says which way suits
// what, and why.
import ../../src/productions { ShownProduction }
import ../../src/terms { Company, Partner, Terms }

// ## By id and name together

pub fn company_of(partner: Partner) -> Company { Company { id: partner.id, name: partner.name } }

pub fn has_company(terms: Terms, id: Int, name: Str) -> Bool {
  terms.partners.any(partner => partner.id == id and partner.name == name)
}

// ## By id

// Whether this one of today's partners is the company that the reader represents.
pub fn is_own_id(production: ShownProduction, partner_id: Int) -> Bool {
  production.own_company?.id == partner_id
}

// ## By name

fn is_own_name(production: ShownProduction, name: Str) -> Bool {
  production.own_company?.name == name
}

pub fn partner_named(terms: Terms, name: Str) -> Partner? {
  terms.partners.first_where(partner => partner.name == name)
}

// Each company has a color, which goes by its place among the partners. One that has left the
// production gets the place after the last, which has no color.
pub fn place_of(production: ShownProduction, name: Str) -> Int {
  production.terms.partners.find_where(partner => partner.name == name) else 12
}

pub view CompanyName(production: ShownProduction, name: Str) {
  <span class="company company-{place_of(production, name)}">
    {name}
    if is_own_name(production, name) { " " <span class="badge">"You"</span> }
  </span>
}
