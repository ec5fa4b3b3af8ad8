// How an addition's price is divided: who pays what, and the rounds that led there.
import locale
import ../../src/division { Portion }
import ../../src/productions { ShownProduction }
import ../../src/shown { ShownAddition, Standing }
import ./company { CompanyName, place_of }
import ./figures { amount, percent }

// Each payer's part of the cost, as a bar. It's empty if nobody can pay.
pub view ShareBar(production: ShownProduction, addition: ShownAddition) {
  live parts: List<Portion> = if addition.final_cost is some(cost) {
    cost.shares.map(share => if share > 0 { Portion.fits(share) } else { :out })
  } else if addition.is_funded {
    addition.rounds.last() else []
  } else {
    []
  }

  <RoundBar production={production} addition={addition} round={@parts}/>
}

// The figures are always written beside it, so screen readers can skip it.
view RoundBar(production: ShownProduction, addition: ShownAddition, round: List<Portion>) {
  live whole = round.filter_map(share_in).sum()

  <div class="bar" aria-hidden="true">
    for i, portion in round key i {
      share = share_in(portion) else continue
      <span
        class="company-{place_of(production, addition.standings[i].company)}"
        class.over={portion is :over(_)}
        style.width="{(100.0 * F64(share) / F64(@whole)).round_to(1)}%"
      ></span>
    }
  </div>
}

fn share_in(portion: Portion) -> Int? {
  match portion {
    :fits(share) | :over(share) => share
    :out => none
  }
}

pub view Standings(production: ShownProduction, addition: ShownAddition) {
  <ul class="list standings">
    for standing in addition.standings {
      <li>
        <div>
          <CompanyName production={production} name={standing.company}/>
          <small>
            {percent(standing.weight)}
            if standing.answered_by is some(name) { " · answered by {name}" }
          </small>
          if not standing.comment.is_blank() { <q>{standing.comment}</q> }
        </div>
        <span class="shares">
          <Outcome production={production} addition={addition} standing={standing}/>
          if addition.final_cost is not none and standing.outcome is :pays(share) {
            <small class="approved-share">
              "{amount(share, production.terms.currency)} of the price"
            </small>
          }
        </span>
      </li>
    }
  </ul>
}

pub view Outcome(production: ShownProduction, addition: ShownAddition, standing: Standing) {
  live currency = production.terms.currency

  match standing.outcome {
    :pays(share) if addition.stage is :approved => <b class="outcome">
      {amount(final_share(addition, standing) else share, @currency)}
    </b>
    :pays(share) if addition.stage is :open => <span class="outcome">
      "Would pay " <b>{amount(share, @currency)}</b>
    </span>
    :pays(_) => <span class="outcome muted">"Had backed it"</span>
    :dropped(share) => <span class="outcome warning">"Dropped at {amount(share, @currency)}"</span>
    :declined => <span class="outcome muted">"Declined"</span>
    :waiting if addition.stage is :open => <span class="outcome muted">"No answer yet"</span>
    :waiting => <span class="outcome muted">"Didn't answer"</span>
  }
}

// This is none if the addition has no final cost.
fn final_share(addition: ShownAddition, standing: Standing) -> Int? {
  cost = try addition.final_cost
  cost.shares[addition.standings.find(standing) else panic("it's one of this addition's")]
}

pub view Rounds(production: ShownProduction, addition: ShownAddition) {
  <ol class="rounds">
    for number, round in addition.rounds key number {
      <li>
        <h3>"Round {number + 1}"</h3>
        <RoundBar production={production} addition={addition} round={round}/>
        <p class="muted">{shares_in_words(production, addition, round)}</p>
        <p>{result_in_words(addition, round)}</p>
      </li>
    }
  </ol>
}

fn shares_in_words(production: ShownProduction, addition: ShownAddition, round: [Portion]) -> Text {
  var parts = List<Text>()
  for i, portion in round {
    share = share_in(portion) else continue
    parts.push("{addition.standings[i].company} {amount(share, production.terms.currency)}")
  }

  parts.join(" · ")
}

fn result_in_words(addition: ShownAddition, round: [Portion]) -> Text {
  var dropped = List<Text>()
  for i, portion in round {
    if portion is :over(_) { dropped.push(addition.standings[i].company) }
  }

  ending = if round.any(portion => portion is :fits(_)) { "" } else { " Nobody remains." }
  match dropped {
    [] => "Everyone left can pay."
    [only] => "{only} is over its limit, and is dropped.{ending}"
    else => "{locale.list(dropped)} are over their limits, and are dropped.{ending}"
  }
}
