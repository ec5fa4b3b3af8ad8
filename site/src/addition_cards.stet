// The additions, as the overview lists them.
import locale
import widgets/relative_time { RelativeTime }
import ../../share/money { Currency }
import ../../src/productions { ShownProduction }
import ../../src/shown { ShownAddition }
import ./company { CompanyName, is_own_id }
import ./division_views { Outcome, ShareBar }
import ./figures { amount }

pub view AdditionCards(id: Text, production: ShownProduction, additions: List<ShownAddition>) {
  <ul class="cards">
    for addition in additions {
      <li class="card stack" class.withdrawn={addition.stage is :withdrawn}>
        <div class="heading">
          <h3><a href="/productions/{id}/additions/{addition.id}">{addition.proposal.title}</a></h3>
          <b class="price"><Cost addition={addition} currency={production.terms.currency}/></b>
        </div>
        <StageLine production={production} addition={addition}/>
        if addition.stage is not :withdrawn {
          <ShareBar production={production} addition={addition}/>
          <ul class="answers">
            for standing in addition.standings {
              <li>
                <CompanyName production={production} name={standing.company}/>
                <Outcome production={production} addition={addition} standing={standing}/>
              </li>
            }
          </ul>
        }
      </li>
    }
  </ul>
}

// Its final cost, or its price if it has none.
pub view Cost(addition: ShownAddition, currency: Currency) {
  if addition.final_cost is some(cost) {
    <small class="muted cost-label">"Final cost"</small>
    " {amount(cost.amount.cents, currency)}"
  } else {
    {amount(addition.proposal.price.cents, currency)}
  }
}

pub view StageLine(production: ShownProduction, addition: ShownAddition) {
  live waiting = addition.standings.filter(standing => standing.outcome is :waiting)
  live awaits_reader = @waiting.any(it => is_own_id(production, it.partner_id))

  <p class="row stage">
    match addition.stage {
      :approved => <span class="badge success">"Approved"</span>
      :withdrawn => <span class="badge">"Withdrawn"</span>
      :open if @awaits_reader => <span class="badge primary">"Needs your answer"</span>
      :open if not @waiting.is_empty() => <span class="badge warning">
        "Waiting for {@waiting.size.with_noun("answer", "answers")}"
      </span>
      :open if addition.is_funded => <span class="badge hue-1">"Ready to approve"</span>
      :open => <span class="badge danger">"Nobody can pay"</span>
    }
    if addition.stage is :open {
      <small class="muted deadline">
        "Deadline: {locale.date_time(addition.proposal.deadline)} ("
        <RelativeTime at={addition.proposal.deadline}/>
        ")"
      </small>
    }
  </p>
}
