// Each company has a color, which goes by its place among the partners.
import ../../src/productions { ShownProduction }

// A company that has left the production gets the place after the last, which has no color.
pub fn place_of(production: ShownProduction, name: Str) -> Int {
  production.terms.partners.find_where(partner => partner.name == name) else 12
}

// This goes by name, since another company may have been typed over the row that this one was in.
pub view CompanyName(production: ShownProduction, name: Str) {
  <span class="company company-{place_of(production, name)}">
    {name}
    if production.own_company?.name == name { " " <span class="badge">"You"</span> }
  </span>
}
