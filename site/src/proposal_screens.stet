// The manager's forms, for proposing an addition and for editing one.
import editing { Draft }
import router
import ../../share/deadlines { a_week_after }
import ../../share/money { Currency }
import ../../src/addition { Proposal }
import ../../src/additions
import ../../src/productions
import ./layout { Field }
import ./production_layout { ManagerOnly, ProductionLayout }

view ProposeScreen(id: Text) at "/productions/{id}/propose" in ProductionLayout {
  live production = await Server.productions.one(id)
  var first_deadline = a_week_after(Clock.now())
  var draft = Draft<Proposal>.blank().preset((edit new) => new.deadline.set(@first_deadline))

  <title>"Propose an addition"</title>
  <ManagerOnly production={@production}>
    <form
      class="card"
      edits={edit @draft}
      key={id}
      on.submit={
        addition_id = await Server.additions.propose(id, form)
        router.push("/productions/{id}/additions/{addition_id}")
      }
    >
      <hgroup>
        <h2>"Propose an addition"</h2>
        <p>"Each company will be asked to back it or decline it."</p>
      </hgroup>
      <ProposalFields draft={edit @draft} currency={@production.terms.currency}/>
      <footer>
        <button class="primary">"Propose it"</button>
        <button type="button" class="ghost" on.click={router.push("/productions/{id}")}>
          "Cancel"
        </button>
      </footer>
    </form>
  </ManagerOnly>
}

view ReviseScreen(
  id: Text,
  addition_id: Text,
) at "/productions/{id}/additions/{addition_id}/edit" in ProductionLayout {
  live production = await Server.productions.one(id)
  live addition = await Server.additions.one(id, addition_id)
  var draft = Draft.of(@addition.proposal)
  live answer_count = @addition.standings.count(standing => standing.outcome is not :waiting)
  live is_new_question = @draft.price.value() != @addition.proposal.price
    or @draft.title.text() != @addition.proposal.title
    or @draft.details.text() != @addition.proposal.details

  fn close() { router.push("/productions/{id}/additions/{addition_id}") }

  <title>"Edit an addition"</title>
  <ManagerOnly production={@production}>
    <form
      class="card"
      edits={edit @draft}
      key={addition_id}
      on.submit={
        await Server.additions.revise(id, addition_id, form)
        close()
      }
    >
      <hgroup>
        <h2>"Edit an addition"</h2>
        <p>"Changing the price or the wording clears every answer. A new deadline keeps them."</p>
      </hgroup>
      <ProposalFields draft={edit @draft} currency={@production.terms.currency}/>
      if @is_new_question and @answer_count > 0 {
        <p class="alert warning" role="status">
          "Saving will clear {@answer_count.with_noun("answer", "answers")}, and ask every company again."
        </p>
      }
      <footer>
        <button class="primary">"Save"</button>
        <button type="button" class="ghost" on.click={close()}>"Cancel"</button>
      </footer>
    </form>
  </ManagerOnly>
}

view ProposalFields(edit draft: Draft<Proposal>, currency: Currency) {
  <Field label="Title" value={edit @draft.title} placeholder="Twelve extra tutus" required/>
  <label>"Details (optional)" <textarea rows="3" value={edit @draft.details}></textarea></label>
  <Field label="Price, in {currency.code}" value={edit @draft.price} inputmode="decimal" required/>
  <Field
    label="Deadline"
    hint="In your own time zone. The companies need at least 72 hours. After this, you can approve it without those who haven't answered."
    type="datetime-local"
    value={edit @draft.deadline}
    required
  />
}
