// What the screens share.
import avatar { Avatar }
import icons { Icon }
import router
import widgets/dialog
import widgets/toasts
import ../../src/account
import ./sign_in { SignInAgain }

// Goes around every screen.
pub view Layout(children: view()) {
  <title>"Enough Sets for a Team"</title>
  if Server.session_ended { <SignInAgain/> }

  // An invisible screen keeps its typing and its scroll position.
  <div class.signed-out={Server.session_ended}>children()</div>

  // The last title wins, and the screen's may be private.
  if Server.session_ended { <title>"Sign in again"</title> }
}

// Frames the forms that a visitor can reach.
pub view Entrance(children: view()) {
  <main class="flow narrow entrance">
    <p class="brand">
      <Icon name={icons.hard_hat}/>
      <strong>"Enough Sets for a Team"</strong>
      <span class="muted">"The mine rescue workshop's defect desk"</span>
    </p>
    children()
  </main>
}

// Goes around the screens that need an account.
pub view Shell(children: view()) in Layout {
  live me = await Server.account.me()

  // A desk stays open all shift, so it has to follow what everyone else does.
  task live { await Server.follow_changes() }

  <div class="shell">
    <header class="dark">
      <a class="brand" href="/"><Icon name={icons.hard_hat}/>"Enough Sets"</a>
      <nav>
        <NavLink href="/"><Icon name={icons.gauge}/>"Desk"</NavLink>
        <NavLink href="/outlook"><Icon name={icons.calendar_days}/>"Outlook"</NavLink>
        <NavLink href="/what-if"><Icon name={icons.shuffle}/>"What if"</NavLink>
        <NavLink href="/sets"><Icon name={icons.backpack}/>"Sets"</NavLink>
        <NavLink href="/log"><Icon name={icons.scroll_text}/>"Log"</NavLink>
        if @me.role is :chief {
          <NavLink href="/brigade"><Icon name={icons.sliders_horizontal}/>"Brigade"</NavLink>
          <NavLink href="/people"><Icon name={icons.users}/>"People"</NavLink>
        }
      </nav>
      <div class="row">
        <a class="account" href="/account" aria-label="Your account">
          <Avatar name={@me.name}/>
          <span class="who">{@me.name} <small>{@me.role.name}</small></span>
        </a>
        <button class="ghost small" on.click={Server.sign_out("/")}>"Sign out"</button>
      </div>
    </header>
    <main class="flow">children()</main>
  </div>
  <dialog.ConfirmDialog/>
  <toasts.ToastList/>
}

// It stays marked on the screens below its own, such as one set's.
view NavLink(href: Href, children: view()) {
  live section = router.segments().first() else ""

  <a href={href} aria-current={if "{href}" == "/{@section}" { "page" }}>
    children()
  </a>
}

// An input and its label. If what's typed is refused, Stet puts the reason after the label, inside
// the div.
pub view Field(label: Str, ...input) {<div><label>{label} <input .../></label></div>}

// The foot of a form that's in a dialog.
pub view DialogButtons(
  accept: Str,
  decline: Str = "Cancel",
  is_destructive: Bool = false,
  on.cancel,
) {
  <footer>
    <button type="button" class="ghost" on.click={on.cancel()}>{decline}</button>
    <button class={if is_destructive { "danger" } else { "primary" }}>
      {accept}
    </button>
  </footer>
}
