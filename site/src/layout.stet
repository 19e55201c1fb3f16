// What the screens share.
import avatar { Avatar }
import icons { Icon }
import router
import widgets/dialog
import widgets/toasts
import ../../src/account
import ./facade { Facade }
import ./sign_in { SignInAgain }
import ./still_here { StillHere }

// Goes around every screen.
pub view Layout(children: view()) {
  <title>"Last One Out"</title>
  if Server.session_ended { <SignInAgain/> }

  // An invisible screen keeps its typing and its scroll position.
  <div class.signed-out={Server.session_ended}>children()</div>

  // The last title wins, and the screen's may be private.
  if Server.session_ended { <title>"Sign in again"</title> }
}

// Goes around the screens that need no account.
pub view Outside(children: view()) in Layout { <Porch>children()</Porch> }

pub view Porch(children: view()) {
  <main class="flow porch">
    <div class="banner dark">
      <hgroup class="stack">
        <h1>"Last One Out"</h1>
        <p>
          "Check in, do your share of closing up, and leave the last one out only what's really left."
        </p>
      </hgroup>
      <Facade windows={[:closed, :closed, :in_use, :closed, :closed]} door={:in_use}/>
    </div>
    children()
  </main>
}

// Goes around the screens that need an account.
pub view Shell(children: view()) in Layout {
  live me = await Server.account.profile()

  task live { await Server.follow_changes() }

  <div class="shell">
    <header>
      <a class="brand" href="/"><Icon name={icons.lamp_ceiling}/>"Last One Out"</a>
      <nav>
        <NavLink to="/" label="Board" icon={icons.layout_grid}/>
        <NavLink to="/visits" label="Visits" icon={icons.book_open}/>
        if @me.role is :manager {
          <NavLink to="/overnight" label="Overnight" icon={icons.moon}/>
          <NavLink to="/setup" label="Setup" icon={icons.wrench}/>
          <NavLink to="/people" label="People" icon={icons.users}/>
        }
      </nav>
      <div class="row">
        // Signing out is kept to that screen, where it won't be mistaken for checking out.
        <a class="account" href="/account" aria-label="Your account">
          <span class="wide-only">{@me.name}</span>
          <Avatar name={@me.name}/>
        </a>
      </div>
    </header>
    <main class="flow">
      if @me.role is not :waiting { <StillHere/> }
      children()
    </main>
  </div>
  <dialog.ConfirmDialog/>
  <toasts.ToastList/>
}

view NavLink(to: Href, label: Str, icon: icons.Drawing) {
  live is_current = "/{router.segments().first() else ""}" == "{to}"

  <a href={to} aria-current={if @is_current { "page" }}>
    <Icon name={icon}/>{label}
  </a>
}

// An input and its label. If what's typed is refused, Stet puts the reason after the label, inside
// the div.
pub view Field(label: Str, ...input) {<div><label>{label} <input .../></label></div>}
