// The frames that go around the screens.
import avatar { Avatar }
import icons { Icon }
import router
import widgets/dialog
import widgets/toasts
import ../../src/account
import ./sign_in { SignInAgain }

// Goes around every screen.
pub view Layout(children: view()) {
  <title>"Seed Vault"</title>
  if Server.session_ended { <SignInAgain/> }

  // An invisible screen keeps its typing and its scroll position.
  <div class.signed-out={Server.session_ended}>
    children()
    <dialog.ConfirmDialog/>
    <toasts.ToastList/>
  </div>

  // The last title wins, and the screen's may be private.
  if Server.session_ended { <title>"Sign in again"</title> }
}

// Goes around the screens that a visitor can reach.
pub view Doorway(children: view()) in Layout { <main class="stack doorway">children()</main> }

// Goes around the screens that need an account.
pub view Shell(children: view()) in Layout {
  live me = await Server.account.me()

  task live { await Server.follow_changes() }

  <div class="shell">
    <header>
      <a class="brand" href="/"><Icon name={icons.wheat}/>"Seed Vault"</a>
      <nav>
        <NavLink path="/" label="Console"><Icon name={icons.gauge}/></NavLink>
        <NavLink path="/lines" label="Lines"><Icon name={icons.dna}/></NavLink>
        <NavLink path="/requests" label="Requests"><Icon name={icons.inbox}/></NavLink>
        if @me.duties.has(:curate) {
          <NavLink path="/testing" label="Testing"><Icon name={icons.test_tube}/></NavLink>
        }
        if @me.duties.has(:see_stock_work) {
          <NavLink path="/greenhouse" label="Greenhouse"><Icon name={icons.sprout}/></NavLink>
        }
        if @me.duties.has(:manage_people) {
          <NavLink path="/people" label="People"><Icon name={icons.users}/></NavLink>
        }
      </nav>
      <div class="row">
        <a class="me" href="/account" aria-label="Your account">
          <Avatar name={@me.name}/>
          <span class="wide-only">{@me.name}<small>{@me.title}</small></span>
        </a>
        <button class="ghost small" on.click={Server.sign_out("/")}>"Sign out"</button>
      </div>
    </header>
    <main class="flow">children()</main>
  </div>
}

view NavLink(path: Href, label: Str, children: view()) {
  live is_current = "/{router.segments().first() else ""}" == "{path}"

  <a href={path} aria-current={if @is_current { "page" }}>
    children() {label}
  </a>
}

// An input and its label. If what's typed is refused, Stet puts the reason after the label, inside
// the div.
pub view Field(label: Str, ...input) {<div><label>{label} <input .../></label></div>}
