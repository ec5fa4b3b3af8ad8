// The forms that start a production, and change its terms.
import editing { Draft }
import router
import ../../src/amendments
import ../../src/consents
import ../../src/productions
import ../../src/terms { Terms }
import ./layout { Shell }
import ./production_layout { ManagerOnly, ProductionLayout }
import ./terms_fields { TermsFields }

view StartScreen() at "/new" in Shell {
  var draft = Draft<Terms>.blank().preset((edit new) => {
    new.currency.set(:usd)
    for id in 1..=2 { new.partners.add().id.set(id) }
  })

  <title>"Start a production"</title>
  <main class="flow form-page">
    <hgroup>
      <h1>"Start a production"</h1>
      <p>"Enter what the partners have agreed. You'll be its production manager."</p>
    </hgroup>
    <form
      edits={edit @draft}
      key={1}
      on.submit={
        id = await Server.productions.start(form)
        router.push("/productions/{id}")
      }
    >
      <TermsFields draft={edit @draft}/>
      <footer>
        <button class="primary">"Start the production"</button>
        <button type="button" class="ghost" on.click={router.push("/")}>"Cancel"</button>
      </footer>
    </form>
  </main>
}

view AmendScreen(id: Text) at "/productions/{id}/partners/edit" in ProductionLayout {
  live production = await Server.productions.one(id)
  live waiting = await Server.consents.waiting(id)
  var draft = Draft.of(@production.terms)

  fn close() { router.push("/productions/{id}/partners") }

  <title>"Change the terms"</title>
  <ManagerOnly production={@production}>
    <div class="form-page">
      <form
        edits={edit @draft}
        key={id}
        on.submit={
          await Server.amendments.save(id, form)
          close()
        }
      >
        <TermsFields draft={edit @draft}/>
        <p class="alert">
          "Once an addition has been proposed or a payment counts, a change waits for consent. Replacing a representative needs theirs, a new title needs nobody's, and anything else needs every representative's."
        </p>
        <p class="alert warning">
          "If you add, remove or rename a company, or change a percentage, every answer to the open additions is cleared. Approved additions stay as they are."
        </p>
        if @waiting is not none {
          <p class="alert warning">
            "Another change is waiting. Saving this one ends it, with its acceptances."
          </p>
        }
        <footer>
          <button class="primary">"Save the terms"</button>
          <button type="button" class="ghost" on.click={close()}>"Cancel"</button>
        </footer>
      </form>
    </div>
  </ManagerOnly>
}
