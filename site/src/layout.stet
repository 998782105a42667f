// The frames that go around the screens.
import avatar { Avatar }
import icons { Icon }
import router
import widgets/dialog
import widgets/toasts
import ../../src/account
import ./sign_in { SignInAgain }

// Goes around every screen.
pub view Layout(children: view()) {
  <title>"Seed or Nursery"</title>
  if Server.session_ended { <SignInAgain/> }

  // An invisible screen keeps its typing and its scroll position.
  <div class.signed-out={Server.session_ended}>
    children()
    <dialog.ConfirmDialog/>
    <toasts.ToastList/>
  </div>

  // The last title wins, and the screen's may be private.
  if Server.session_ended { <title>"Sign in again"</title> }
}

// Goes around the screens that need an account.
pub view Shell(children: view()) in Layout {
  live me = await Server.account.me()

  // Shows what other people have done meanwhile.
  task live { await Server.follow_changes() }

  <div class="shell side">
    <header>
      <a class="brand" href="/"><Icon name={icons.sprout}/>"Seed or Nursery"</a>
      <nav>
        if @me.role is :buyer {
          <NavLink section="" icon={icons.package}>"Deliveries"</NavLink>
          <NavLink section="account" icon={icons.user}>"Account"</NavLink>
        } else {
          <NavLink section="" icon={icons.gauge}>"Overview"</NavLink>
          <NavLink section="claims" icon={icons.scale}>"Claims"</NavLink>
          <NavLink section="batches" icon={icons.boxes}>"Batches"</NavLink>
          <NavLink section="nurseries" icon={icons.tree_palm}>"Nurseries"</NavLink>
          <NavLink section="people" icon={icons.users}>"People"</NavLink>
        }
      </nav>
      <div class="row me">
        <a href="/account" aria-label="Your account">
          <Avatar name={@me.name}/>
          <span class="wide-only">{@me.name}</span>
        </a>
        <button class="ghost icon" aria-label="Sign out" on.click={Server.sign_out("/")}>
          <Icon name={icons.log_out}/>
        </button>
      </div>
    </header>
    <main class="flow">children()</main>
  </div>
}

view NavLink(section: Str, icon: icons.Drawing, children: view()) {
  live is_current = (router.segments().first() else "") == section

  // A hole can't be empty.
  live address: Href = if section.is_empty() { "/" } else { "/{section}" }

  <a href={@address} aria-current={if @is_current { "page" }}>
    <Icon name={icon}/>children()
  </a>
}

// Goes around the screens for choosing a password.
pub view Outside(children: view()) in Layout { <Welcome>children()</Welcome> }

// Says what the app is for, beside a form.
pub view Welcome(children: view()) {
  <main class="welcome">
    <div class="pitch">
      <Icon name={icons.sprout}/>
      <h1>"Seed or Nursery"</h1>
      <p>
        "Report how your oil palm seed came up. If it falls short of the guarantee, claim replacements, and we'll compare it with how the same batch did elsewhere."
      </p>
    </div>
    <div class="stack">children()</div>
  </main>
}
