// Signing in, which loads the page afresh at the same address.
import icons { Icon }
import ../../share/glimpses { Glimpse }
import ../../src/account
import ./finch { Finch }
import ./layout { Field }

const emblem = Glimpse {
  left_upper: :red,
  left_lower: :yellow,
  right_upper: :aqua,
  right_lower: :blue,
}

// What a visitor gets in place of any screen that needs an account.
pub view Welcome() {
  <main class="welcome">
    <div class="stack">
      <Finch glimpse={emblem}/>
      <h1>"Colors for the Next Finch"</h1>
      <p class="muted">"Four bands to a bird, and any three tell who it is."</p>
      <div class="row">
        <a class="button" href="/lookup"><Icon name={icons.binoculars}/>"Look up a bird"</a>
        <span class="muted">"You don't need an account."</span>
      </div>
    </div>
    <SignInForm/>
  </main>
}

view SignInForm() {
  <form class="card sign-in" on.submit={await Server.account.sign_in(form)}>
    <hgroup><h2>"For the field team"</h2><p>"The study lead sends out invitations."</p></hgroup>
    <Field label="Email" name="email" type="email" required autocomplete="username"/>
    <Field
      label="Password"
      name="password"
      type="password"
      required
      autocomplete="current-password"
    />
    <button class="primary">"Sign in"</button>
    // This loads a new page, so that SignInAgain doesn't stay over it.
    <a href="/forgot-password" rel="external">"Forgot your password?"</a>
  </form>
}

// For a session that ends while a screen is open. The same member signs in with no reload.
pub view SignInAgain() {
  // Escape does nothing, since there's no screen to go back to.
  <dialog aria-label="Sign in again" class="sign-in-again" on.cancel={}>
    <SignInForm/>

    // This follows the form so that it doesn't get the focus, where a typed space would press it.
    <div class="row">
      <p>"Your session has ended."</p>
      <button class="end" on.click={Nav.reload()}>"Continue as a visitor"</button>
    </div>
  </dialog>
}
