// What the screens share.
import avatar { Avatar }
import icons { Icon }
import router
import widgets/dialog
import widgets/menus
import widgets/toasts
import ../../src/account { Me }
import ./sign_in { SignInAgain }

// Goes around every screen.
pub view Layout(children: view()) {
  <title>"Colors for the Next Finch"</title>
  if Server.session_ended { <SignInAgain/> }

  // An invisible screen keeps its typing and its scroll position.
  <div class.signed-out={Server.session_ended}>
    children()
    <dialog.ConfirmDialog/>
    <toasts.ToastList/>
  </div>

  // The last title wins, and the screen's may be private.
  if Server.session_ended { <title>"Sign in again"</title> }
}

// Goes around the screens that need an account.
pub view TeamLayout(children: view()) in Layout {
  live me = await Server.account.me()

  <TeamFrame me={@me}>children()</TeamFrame>
}

// Goes around a screen that visitors may use too.
pub view OpenLayout(children: view()) in Layout {
  live me = await Server.account.me_or_visitor()

  if @me is some(member) {
    <TeamFrame me={member}>children()</TeamFrame>
  } else {
    <div class="shell">
      <header><Brand/><a class="button ghost end" href="/">"Sign in"</a></header>
      <main class="flow">children()</main>
    </div>
  }
}

view TeamFrame(me: Me, children: view()) {
  // Shows what the rest of the team does meanwhile.
  task live { await Server.follow_changes() }

  <div class="shell">
    <TeamHeader me={me}/>
    <main class="flow">children()</main>
  </div>
}

view TeamHeader(me: Me) {
  <header>
    <Brand/>
    <nav>
      <NavLink href="/" section="" icon={icons.backpack}>"My kit"</NavLink>
      <NavLink href="/lookup" section="lookup" icon={icons.binoculars}>"Look up"</NavLink>
      <NavLink href="/birds" section="birds" icon={icons.feather}>"Birds"</NavLink>
      <NavLink href="/reserved" section="reserved" icon={icons.tent}>"In the field"</NavLink>
      <NavLink href="/stock" section="stock" icon={icons.boxes}>"Stock"</NavLink>
    </nav>
    <menus.Menu class="ghost" aria-label="Your account">
      view label() {
        <Avatar name={me.name}/>
        <span class="wide-only">{me.name}</span>
      }
      if me.is_lead { <menus.MenuLink href="/people">"People"</menus.MenuLink> }
      <menus.MenuLink href="/account">"Name and password"</menus.MenuLink>
      <menus.MenuItem on.click={Server.sign_out("/")}>"Sign out"</menus.MenuItem>
    </menus.Menu>
  </header>
}

// It's marked on every screen whose path begins with `section`.
view NavLink(href: Href, section: Str, icon: icons.Drawing, children: view()) {
  live is_current = (router.segments().first() else "") == section

  <a href={href} aria-current={if @is_current { "page" }}>
    <Icon name={icon}/>children()
  </a>
}

view Brand() {
  <a class="brand" href="/"><Icon name={icons.bird}/>"Next Finch"</a>
}

// An input and its label. If what's typed is refused, Stet puts the reason after the label, inside
// the div.
pub view Field(label: Str, ...input) {<div><label>{label} <input .../></label></div>}
