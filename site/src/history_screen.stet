// A production's history, which says who approved the extra tutus.
import locale
import ../../share/money { Currency }
import ../../src/history { HistoryLine }
import ../../src/productions
import ./history_words { headline, particulars }
import ./page_links { PageLinks }
import ./production_layout { ProductionLayout }

view HistoryScreen(
  id: Text,
  before: Text? = none,
) at "/productions/{id}/history" in ProductionLayout {
  live production = await Server.productions.one(id)
  live page = await Server.history.page(id, before)

  <title>"History · {@production.terms.title}"</title>
  <Timeline lines={@page.entries} currency={@production.terms.currency} production_id={id}/>
  <PageLinks address="/productions/{id}/history" before={before} next={@page.next}/>
}

// With a `production_id`, each line names its addition and links to it.
pub view Timeline(lines: List<HistoryLine>, currency: Currency, production_id: Text? = none) {
  <ol class="timeline">
    for line in lines {
      <li class.approval={line.deed is :approved(_)}>
        <p class="headline">
          <b>{line.who}</b>
          " {headline(line.deed)}"
          if line.subject is some(subject) {
            if production_id is some(id) {
              " "
              <a href="/productions/{id}/additions/{subject.id}">{subject.title}</a>
            } else {
              " it"
            }
          }
        </p>
        for i, words in particulars(line.deed, currency) key i { <p class="particular">{words}</p> }
        <small class="muted">{locale.date_time(line.at)}</small>
      </li>
    }
  </ol>
}
