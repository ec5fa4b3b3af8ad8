// A production's history, which says who approved the extra tutus.
import locale
import ../../share/money { Currency }
import ../../src/history { Entry }
import ../../src/productions
import ./history_words { headline, particulars }
import ./page_links { PageLinks }
import ./production_layout { ProductionLayout }

view HistoryScreen(
  id: Text,
  before: Text? = none,
) at "/productions/{id}/history" in ProductionLayout {
  live production = await Server.productions.one(id)
  live page = await Server.history.page(id, before)

  <title>"History · {@production.terms.title}"</title>
  <Timeline entries={@page.entries} currency={@production.terms.currency} production_id={id}/>
  <PageLinks address="/productions/{id}/history" before={before} next={@page.next}/>
}

// With a `production_id`, each entry names its addition and links to it.
pub view Timeline(entries: List<Entry>, currency: Currency, production_id: Text? = none) {
  <ol class="timeline">
    for entry in entries {
      <li class.approval={entry.deed is :approved(_)}>
        <p class="headline">
          <b>{entry.who}</b>
          " {headline(entry.deed)}"
          if entry.subject is some(subject) {
            if production_id is some(id) {
              " "
              <a href="/productions/{id}/additions/{subject.id}">{subject.title}</a>
            } else {
              " it"
            }
          }
        </p>
        for i, line in particulars(entry.deed, currency) key i { <p class="particular">{line}</p> }
        <small class="muted">{locale.date_time(entry.at)}</small>
      </li>
    }
  </ol>
}
