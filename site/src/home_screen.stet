// The first screen lists the productions that someone takes part in.
import ../../src/productions
import ./layout { Layout }

view HomeScreen() at "/" in Layout {
  live summaries = await Server.productions.list()

  <h1>"Productions"</h1>
  <ul class="list">
    for summary in @summaries { <li>{summary.title}</li> }
  </ul>
  <button on.click={Server.sign_out("/")}>"Sign out"</button>
}
