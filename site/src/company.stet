// Each company has a color, which goes by its place among the partners.
import ../../src/productions { ShownProduction }

// A company that has left the production gets the place after the last, which has no color.
pub fn place_of(production: ShownProduction, partner_id: Int) -> Int {
  production.terms.partners.find_where(partner => partner.id == partner_id) else 12
}

pub view CompanyName(production: ShownProduction, partner_id: Int, name: Str) {
  <span class="company company-{place_of(production, partner_id)}">
    {name}
    if production.own_company?.id == partner_id { " " <span class="badge">"You"</span> }
  </span>
}
