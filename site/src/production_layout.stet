// The heading and the links that go around each of a production's screens.
import router
import ../../src/productions { ShownProduction }
import ./layout { Shell }
import ./manager_address { ManagerAddress }

pub view ProductionLayout(id: Text, children: view()) at "/productions/{id}" in Shell {
  live production = await Server.productions.one(id)

  <title>{@production.terms.title}</title>
  <main class="flow">
    <div class="masthead">
      <hgroup>
        <h1>{@production.terms.title}</h1>
        <p>
          if @production.is_manager { "You manage it" } else { "Managed by {@production.manager}" }
          if @production.own_company is some(company) { " · You represent {company.name}" }
        </p>
        <ManagerAddress address={@production.manager_address}/>
      </hgroup>
      <nav aria-label="Production">
        <SectionLink href="/productions/{id}" section="">"Overview"</SectionLink>
        <SectionLink href="/productions/{id}/ledger" section="ledger">"Ledger"</SectionLink>
        <SectionLink href="/productions/{id}/payments" section="payments">"Payments"</SectionLink>
        <SectionLink href="/productions/{id}/turns" section="turns">"Turns"</SectionLink>
        <SectionLink href="/productions/{id}/partners" section="partners">"Partners"</SectionLink>
        <SectionLink href="/productions/{id}/history" section="history">"History"</SectionLink>
      </nav>
    </div>
    children()
  </main>
}

view SectionLink(section: Str, children: view(), ...a) {
  live is_current = current_section() == section

  <a aria-current={if @is_current { "page" }} ...>
    children()
  </a>
}

// The additions' screens belong to the overview.
fn current_section() -> Text {
  segment = router.segments().get(2) else ""
  if segment is "additions" | "propose" { "" } else { segment }
}

// For someone who comes to one of the manager's forms by its address. The server refuses them too.
pub view ManagerOnly(production: ShownProduction, children: view()) {
  if production.is_manager {
    children()
  } else {
    <p class="empty">"Only the production manager, {production.manager}, can do that."</p>
  }
}
