// Where a representative backs or declines an addition.
import calls
import editing { Draft }
import widgets/toasts
import ../../share/money { Amount, Cents, Currency }
import ../../src/answers { Ballot }
import ../../src/shown { Standing }
import ./figures { amount }
import ./layout { Field }

pub view AnswerCard(ballot: Ballot, standing: Standing, currency: Currency) {
  live question = ballot.question
  live decision = calls.deciding_on(@question)

  // allow(unchecked-edit): The question that is sent with it has the saved reply, and is checked.
  var draft = Draft.of(@question.reply)

  <div class="card stack answer">
    <hgroup>
      <h2>"Answer for {standing.company}"</h2>
      <p role="status">{saved_in_words(ballot, currency)}</p>
    </hgroup>
    if standing.outcome is :dropped(share) {
      <p class="alert warning">
        "With the answers so far, your share would be {amount(share, currency)}. That's over your limit, so you're dropped and pay nothing."
      </p>
    }
    // The key empties the form when the answers are cleared or its company changes, so that a limit
    // isn't sent for something that it wasn't meant for.
    <form
      edits={edit @draft}
      key="{@question.ballot} {@question.partner_id}"
      on.submit={
        await Server.answers.give(@decision.seen, form)
        form.reset()
        toasts.show("Your answer is saved.", kind: :success)
      }
    >
      <fieldset class="choices">
        <legend class="sr-only">"Your answer"</legend>
        <label><input type="radio" value="back" checked={edit @draft.choice}/>"Back it"</label>
        <label><input type="radio" value="decline" checked={edit @draft.choice}/>"Decline"</label>
      </fieldset>
      if @draft.choice.back.is_on() {
        <Field
          label="The most you'd pay, in {currency.code}"
          hint="Only you see this. You pay just your share, and nothing if that would be more."
          value={edit @draft.choice.back}
          inputmode="decimal"
          required
        />
        <Suggestions ballot={ballot} currency={currency} on.pick={@draft.choice.back.set(value)}/>
      }
      <label>
        "Comment for the partners (optional)" <textarea value={edit @draft.comment}></textarea>
      </label>
      <button class="primary">"Save my answer"</button>
    </form>
  </div>
}

pub view InheritedDecline(standing: Standing) {
  <div class="card stack answer">
    <h2>"Answer for {standing.company}"</h2>
    <p>
      "Your company declined this before you took over. That stands unless the production manager asks everyone again, by withdrawing and reopening it."
    </p>
  </div>
}

fn saved_in_words(ballot: Ballot, currency: Currency) -> Text {
  match ballot.question.reply?.choice {
    some(:back(limit)) => "You back this, up to {amount(limit.cents, currency)}."
    some(:decline) => "You've declined this, and won't pay for it."
    none if ballot.question.answered_at is not none =>
      "Someone answered before you took over. That stands until you replace it."
    none if ballot.question.ballot > 1 =>
      "The earlier answers were cleared, so everyone is being asked again."
    none => "You can change your answer until this is approved."
  }
}

view Suggestions(ballot: Ballot, currency: Currency, on.pick: Amount) {
  live price = ballot.question.price

  <div class="suggestions" role="group" aria-label="Suggested limits">
    <Suggestion cents={ballot.share_among_all} currency={currency} on.pick={on.pick(value)}>
      "if everyone backs it"
    </Suggestion>
    if ballot.share_among_all < ballot.share_among_willing < @price {
      <Suggestion cents={ballot.share_among_willing} currency={currency} on.pick={on.pick(value)}>
        "without those who declined"
      </Suggestion>
    }
    <Suggestion cents={@price} currency={currency} on.pick={on.pick(value)}>
      "if you're the only one left"
    </Suggestion>
  </div>
}

view Suggestion(cents: Cents, currency: Currency, children: view(), on.pick: Amount) {
  // A tiny percentage of a tiny price can come to nothing, which isn't a limit.
  if cents > 0 {
    <button type="button" class="small" on.click={on.pick(Amount { cents })}>
      <b>{amount(cents, currency)}</b>
      " "
      <span class="muted">children()</span>
    </button>
  }
}
