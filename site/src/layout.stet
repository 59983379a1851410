// What the screens share.
import avatar { Avatar }
import icons { Icon }
import router
import widgets/dialog
import widgets/toasts
import ../../src/account
import ./sign_in { SignInAgain }

// Goes around every screen.
pub view Layout(children: view()) {
  <title>"Pond Visit Passes"</title>
  if Server.session_ended { <SignInAgain/> }

  // An invisible screen keeps its typing and its scroll position.
  <div class.signed-out={Server.session_ended}>children()</div>
  <dialog.ConfirmDialog/>
  <toasts.ToastList/>

  // The last title wins, and the screen's may be private.
  if Server.session_ended { <title>"Sign in again"</title> }
}

// Goes around the forms that need no account.
pub view Narrow(children: view()) in Layout { <main class="flow narrow">children()</main> }

// Goes around the screens that need an account.
pub view Shell(children: view()) in Layout {
  live me = await Server.account.me()

  // A quarantine shows on every open screen as soon as it's set.
  task live { await Server.follow_changes() }

  <div class="shell">
    <header>
      <a class="brand" href="/"><Icon name={icons.fish}/>"Pond Visit Passes"</a>
      <nav>
        if @me.role is :dealer {
          <NavLink href="/"><Icon name={icons.ticket}/>"Your visits"</NavLink>
          <NavLink href="/plan"><Icon name={icons.route}/>"Plan a visit"</NavLink>
        } else {
          <NavLink href="/"><Icon name={icons.sun}/>"Today"</NavLink>
          <NavLink href="/visits"><Icon name={icons.ticket}/>"Visits"</NavLink>
          <NavLink href="/ponds"><Icon name={icons.waves}/>"Ponds"</NavLink>
          <NavLink href="/moves"><Icon name={icons.arrow_right_left}/>"Moves"</NavLink>
          <NavLink href="/tests"><Icon name={icons.flask_conical}/>"Tests"</NavLink>
          <NavLink href="/quarantines"><Icon name={icons.shield_alert}/>"Quarantines"</NavLink>
          <NavLink href="/people"><Icon name={icons.users}/>"People"</NavLink>
        }
      </nav>
      <div class="row">
        <a href="/account" class="account" aria-label="Your account"><Avatar name={@me.name}/></a>
        <button class="ghost small" on.click={Server.sign_out("/")}>"Sign out"</button>
      </div>
    </header>
    <main class="flow">children()</main>
  </div>
}

view NavLink(href: Href, children: view()) {
  live is_current = "/{router.segments().first() else ""}" == "{href}"

  <a href={href} aria-current={if @is_current { "page" }}>
    children()
  </a>
}

// An input and its label. If what's typed is refused, Stet puts the reason after the label, inside
// the div.
pub view Field(label: Str, ...input) {<div><label>{label} <input .../></label></div>}
