// The form that starts a production.
import editing { Draft }
import router
import ../../src/productions
import ../../src/terms { Terms }
import ./layout { Shell }
import ./terms_fields { TermsFields }

view StartScreen() at "/new" in Shell {
  var draft = Draft<Terms>.blank().preset((edit new) => {
    new.currency.set(:usd)
    for id in 1..=2 { new.partners.add().id.set(id) }
  })

  <title>"Start a production"</title>
  <main class="flow form-page">
    <hgroup>
      <h1>"Start a production"</h1>
      <p>"Enter what the partners have agreed. You'll be its production manager."</p>
    </hgroup>
    <form
      edits={edit @draft}
      key={1}
      on.submit={
        id = await Server.productions.start(form)
        router.push("/productions/{id}")
      }
    >
      <TermsFields draft={edit @draft}/>
      <footer>
        <button class="primary">"Start the production"</button>
        <button type="button" class="ghost" on.click={router.push("/")}>"Cancel"</button>
      </footer>
    </form>
  </main>
}
