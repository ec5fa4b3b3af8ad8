// What a visitor sees, whichever address they came to.
import ./layout { Tutu }
import ./sign_in { SignInForm }

pub view Welcome() {
  <main class="welcome">
    <div class="poster">
      <Tutu/>
      <h1>"Who Approved the Extra Tutus"</h1>
      <p>
        "One production, several ballet companies, and no surprises on the bill. Everyone shares the agreed budget. Only those who back an addition pay for it."
      </p>
      <ol>
        <li>"The production manager proposes an addition."</li>
        <li>"Each company declines, or backs it up to a limit."</li>
        <li>"The backers divide it by their percentages."</li>
      </ol>
    </div>
    <SignInForm/>
  </main>
}
