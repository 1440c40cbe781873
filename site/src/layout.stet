// What the screens share.
import avatar { Avatar }
import icons { Icon }
import router
import widgets/dialog
import widgets/toasts
import ../../src/account
import ./kept_in_tab
import ./sign_in { SignInAgain }

const app_name = "Minutes Up the Hill"

// Goes around every screen.
pub view Layout(children: view()) {
  <title>{app_name}</title>
  if Server.session_ended { <SignInAgain/> }

  // An invisible screen keeps its typing and its scroll position.
  <div class.signed-out={Server.session_ended}>children()</div>

  // The last title wins, and the screen's may be private.
  if Server.session_ended { <title>"Sign in again"</title> }
}

// Goes around the screens that a visitor can see.
pub view VisitorLayout(children: view()) in Layout { <Doorway>children()</Doorway> }

// The app's name and purpose, beside a form.
pub view Doorway(children: view()) {
  <div class="doorway">
    <header>
      <svg viewBox="0 0 240 90" aria-hidden="true">
        <path d="M8 82h44v-18h44v-18h44v-18h44v-18h48"/>
        <circle cx="8" cy="82" r="6"/>
        <circle cx="118" cy="46" r="6"/>
        <circle cx="232" cy="10" r="6"/>
      </svg>
      <strong>{app_name}</strong>
      <p>"Report whole trips, and learn together how long each alley and stairway takes."</p>
    </header>
    <main class="stack">children()</main>
  </div>
}

// Goes around the screens that need an account.
pub view Shell(children: view()) in Layout {
  live name = await Server.account.my_name()
  live is_dispatcher = await Server.account.is_dispatcher()

  task live { await Server.follow_changes() }

  <div class="shell">
    <header>
      <a class="brand" href="/" aria-label={app_name}>
        <Icon name={icons.mountain}/><span>{app_name}</span>
      </a>
      <nav>
        <NavLink section=""><Icon name={icons.route}/>"Routes"</NavLink>
        <NavLink section="round"><Icon name={icons.package}/>"Round"</NavLink>
        <NavLink section="report" on.click={kept_in_tab.start_trip_afresh()}>
          <Icon name={icons.circle_plus}/>"Report"
        </NavLink>
        <NavLink section="trips" on.click={kept_in_tab.set_search("")}>
          <Icon name={icons.footprints}/>"My trips"
        </NavLink>
        <NavLink section="times"><Icon name={icons.timer}/>"Times"</NavLink>
        if @is_dispatcher {
          <NavLink section="edit"><Icon name={icons.map_pin_pen}/>"Edit map"</NavLink>
          <NavLink section="people"><Icon name={icons.users}/>"People"</NavLink>
        }
      </nav>
      <div class="row">
        <a class="row account" href="/account" aria-label="Your account">
          <Avatar name={@name}/>
          <span class="wide-only">{@name}</span>
        </a>
        <button
          class="ghost icon"
          aria-label="Sign out"
          title="Sign out"
          on.click={Server.sign_out("/")}
        >
          <Icon name={icons.log_out}/>
        </button>
      </div>
    </header>
    <main class="flow">children()</main>
  </div>
  <dialog.ConfirmDialog/>
  <toasts.ToastList/>
}

view NavLink(section: Str, children: view(), ...a) {
  live is_current = (router.segments().first() else "") == section

  // A hole can't be empty.
  live address: Href = if section.is_empty() { "/" } else { "/{section}" }

  <a href={@address} aria-current={if @is_current { "page" }} ...>
    children()
  </a>
}

// An input and its label. If what's typed is refused, Stet puts the reason after the label, inside
// the div.
pub view Field(label: Str, ...input) {<div><label>{label} <input .../></label></div>}
