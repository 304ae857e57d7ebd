// What the screens share.
import avatar { Avatar }
import icons { Icon }
import router
import widgets/dialog
import widgets/toasts
import ../../src/account
import ./sign_in { SignInAgain }

// Goes around every screen, including the sign-in form.
pub view Layout(children: view()) {
  <title>"Second Adult"</title>
  if Server.session_ended { <SignInAgain/> }

  // An invisible screen keeps its typing and its scroll position.
  <div class.signed-out={Server.session_ended}>children()</div>

  // The last title wins, and the screen's may be private.
  if Server.session_ended { <title>"Sign in again"</title> }
}

// Goes around the screens that need an account.
pub view Shell(children: view()) in Layout {
  live me = await Server.account.me()

  task live { await Server.follow_changes() }

  <div class="shell">
    <header>
      <Brand name={@me.league}/>
      <nav>
        <NavLink to="/" section="conversations" icon={icons.messages_square} label="Conversations"/>
        if @me.is_registrar {
          <NavLink to="/overview" section="overview" icon={icons.gauge} label="Overview"/>
          <NavLink to="/people" section="people" icon={icons.users} label="People"/>
          <NavLink to="/teams" section="teams" icon={icons.shirt} label="Teams"/>
          <NavLink to="/households" section="households" icon={icons.house} label="Households"/>
          <NavLink to="/league" section="league" icon={icons.settings} label="League"/>
        } else {
          <NavLink to="/account" section="account" icon={icons.id_card} label="Your record"/>
        }
      </nav>
      <a class="me" href="/account" aria-label="Your account">
        <span class="wide-only">{@me.name}</span>
        <Avatar name={@me.name}/>
      </a>
    </header>
    children()
  </div>
  <dialog.ConfirmDialog/>
  <toasts.ToastList/>
}

// `section` is the first segment of the addresses that the link stands for.
view NavLink(to: Href, section: Str, icon: icons.Drawing, label: Str) {
  live is_current = (router.segments().first() else "conversations") == section

  <a href={to} aria-current={if @is_current { "page" }}>
    <Icon name={icon}/>{label}
  </a>
}

// Goes around the screens for someone who can't sign in yet.
pub view PlainPage(children: view()) in Layout {
  <main class="flow narrow"><Brand/> children()</main>
}

pub view Brand(name: Str = "Second Adult") {
  <a class="brand" href="/"><Icon name={icons.shield_check}/>{name}</a>
}

// An input and its label. If what's typed is refused, Stet puts the reason after the label, inside
// the div.
pub view Field(label: Str, ...input) {<div><label>{label} <input .../></label></div>}
