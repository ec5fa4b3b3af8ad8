// One addition, with each company's answer and share.
import ../../src/additions
import ../../src/answers
import ../../src/decisions
import ../../src/history
import ../../src/productions
import ./addition_cards { Cost, StageLine }
import ./answer_form { AnswerCard, InheritedDecline }
import ./company { is_own_id }
import ./decision_card { DecisionCard }
import ./division_views { Rounds, ShareBar, Standings }
import ./figures { amount }
import ./final_cost_form { FinalCostForm }
import ./history_screen { Timeline }
import ./page_links { PageLinks }
import ./production_layout { ProductionLayout }

view AdditionScreen(
  id: Text,
  addition_id: Text,
  before: Text? = none,
) at "/productions/{id}/additions/{addition_id}" in ProductionLayout {
  live production = await Server.productions.one(id)
  live addition = await Server.additions.one(id, addition_id)
  live ballot = await Server.answers.ballot(id, addition_id)
  live obstacle = await Server.decisions.obstacle(id, addition_id)
  live events = await Server.history.of_addition(id, addition_id, before)
  live proposal = @addition.proposal
  live own_standing = @addition.standings.first_where(it => is_own_id(@production, it.partner_id))
  live has_dropped = @addition.standings.any(standing => standing.outcome is :dropped(_))

  <title>"{@proposal.title} · {@production.terms.title}"</title>
  <div class="addition">
    <div class="summary stack">
      <div class="heading">
        <h2>{@proposal.title}</h2>
        <b class="price"><Cost addition={@addition} currency={@production.terms.currency}/></b>
      </div>
      <StageLine production={@production} addition={@addition}/>
      if @addition.final_cost is not none {
        <p class="approved-price">
          "Its price was {amount(@proposal.price.cents, @production.terms.currency)}."
        </p>
      }
      if not @proposal.details.is_blank() { <p class="details">{@proposal.details}</p> }
    </div>
    <div class="actions stack">
      if @addition.stage is :open and @ballot is some(own) and @own_standing is some(standing) {
        if own.may_answer {
          <AnswerCard ballot={own} standing={standing} currency={@production.terms.currency}/>
        } else {
          <InheritedDecline standing={standing}/>
        }
      }
      <DecisionCard id={id} production={@production} addition={@addition} obstacle={@obstacle}/>
      if @production.is_manager and @addition.stage is :approved {
        <FinalCostForm id={id} addition={@addition} currency={@production.terms.currency}/>
      }
    </div>
    <div class="workings stack">
      <div class="card stack">
        <h2>
          if @addition.stage is :approved { "Who pays" } else { "The answers" }
        </h2>
        if @addition.stage is not :withdrawn {
          <ShareBar production={@production} addition={@addition}/>
        }
        <Standings production={@production} addition={@addition}/>
      </div>
      if @has_dropped and @addition.stage is not :withdrawn {
        <div class="card stack">
          <h2>
            if @addition.final_cost is none {
              "How it's divided"
            } else {
              "How the price was divided"
            }
          </h2>
          <Rounds production={@production} addition={@addition}/>
        </div>
      }
      <div class="card stack">
        <h2>"History"</h2>
        <Timeline lines={@events.entries} currency={@production.terms.currency}/>
        <PageLinks
          address="/productions/{id}/additions/{addition_id}"
          before={before}
          next={@events.next}
        />
      </div>
    </div>
  </div>
}
