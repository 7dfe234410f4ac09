// What a visitor sees: what the app is for, and the form to sign in.
import icons { Icon }
import ./sign_in { SignInForm }

pub view Welcome() {
  <main class="welcome">
    <div class="stack">
      <Icon name={icons.hard_hat} class="mark"/>
      <h1>"Defects We Grade Alike"</h1>
      <p class="lead">"A defect guide that tests its own definitions."</p>
      <ol>
        <li class="grade-minor"><strong>"Invent a case."</strong> " A sentence or two will do."</li>
        <li class="grade-serious">
          <strong>"Grade your colleagues' cases,"</strong>
          " by the wording alone, before you see anyone's answer."
        </li>
        <li class="grade-critical">
          <strong>"Improve the guide."</strong>
          " What we agree on illustrates it, and what we don't shows which words to rewrite."
        </li>
      </ol>
    </div>
    <SignInForm/>
  </main>
}
