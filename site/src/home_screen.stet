// The first screen lists the productions that someone takes part in.
import icons { Icon }
import locale
import ../../src/account
import ../../src/productions { Summary }
import ./figures { amount }
import ./layout { Shell, Tutu }
import ./manager_address { ManagerAddress }
import ./page_links { PageLinks }

view HomeScreen(before: Text? = none) at "/" in Shell {
  live page = await Server.productions.list(before)
  live address = await Server.account.my_address()

  <title>"Your productions"</title>
  <main class="flow">
    <header>
      <h1>"Your productions"</h1>
      <a class="button primary" href="/new"><Icon name={icons.plus}/>"Start a production"</a>
    </header>
    if @page.summaries.is_empty() {
      <div class="empty">
        <Tutu/>
        <h2>"The stage is empty"</h2>
        <p>"If you manage a production, start it here."</p>
        if @address is some(own) {
          <p>"If you represent a company, ask its production manager to enter " <b>{own}</b> "."</p>
        }
      </div>
    }
    <ul class="cards playbills">
      for summary in @page.summaries { <Playbill summary={summary}/> }
    </ul>
    <PageLinks address="/" before={before} next={@page.next}/>
  </main>
}

view Playbill(summary: Summary) {
  <li class="card stack">
    <hgroup>
      <h2><a href="/productions/{summary.id}">{summary.title}</a></h2>
      <p>{locale.list(summary.companies)}</p>
      <ManagerAddress address={summary.manager_address}/>
    </hgroup>
    <p class="row">
      if summary.awaits_consent {
        <span class="badge primary">"New terms await your consent"</span>
      }
      if summary.unconfirmed > 0 {
        <span class="badge primary">
          "{summary.unconfirmed.with_noun("entry", "entries")} for you to confirm"
        </span>
      }
      if summary.unanswered > 0 {
        <span class="badge primary">"{summary.unanswered} awaiting your answer"</span>
      } else if summary.open > 0 {
        <span class="badge warning">
          {summary.open.with_noun("open addition", "open additions")}
        </span>
      }
      if summary.is_manager { <span class="badge">"You manage it"</span> }
      if summary.own_company is some(company) {
        <span class="badge">"You represent {company}"</span>
      }
    </p>
    <dl>
      if summary.own_total is some(own) {
        <div><dt>"Your commitment"</dt><dd>{amount(own, summary.currency)}</dd></div>
      }
      <div><dt>"Whole production"</dt><dd>{amount(summary.total, summary.currency)}</dd></div>
    </dl>
  </li>
}
