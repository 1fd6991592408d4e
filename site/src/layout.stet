// The frame around the screens.
import avatar { Avatar }
import icons { Icon }
import router
import widgets/dialog
import widgets/toasts
import widgets/tooltips
import ../../src/account
import ./sign_in { SignInAgain }

// Goes around every screen, including the sign-in form.
pub view Layout(children: view()) {
  <title>"Quiet Day"</title>
  if Server.session_ended { <SignInAgain/> }

  // An invisible screen keeps its typing and its scroll position.
  <div class.signed-out={Server.session_ended}>children()</div>

  // The last title wins, and the screen's may be private.
  if Server.session_ended { <title>"Sign in again"</title> }
}

// Goes around the screens for choosing a password.
pub view Porch(children: view()) in Layout { <main class="flow narrow">children()</main> }

// Goes around the team's screens.
pub view Shell(children: view()) in Layout {
  live name = await Server.account.my_name()
  live is_coordinator = await Server.account.is_coordinator()

  // Liaisons compete for the same room, so each screen follows what the others do.
  task live { await Server.follow_changes() }

  <div class="shell side">
    <header>
      <a class="brand" href="/"><Icon name={icons.waves}/>"Quiet Day"</a>
      <nav>
        <NavLink to="/" section=""><Icon name={icons.calendar_range}/>"Overview"</NavLink>
        <NavLink to="/call-list" section="call-list"><Icon name={icons.phone}/>"Call list"</NavLink>
        <NavLink to="/requests" section="requests">
          <Icon name={icons.messages_square}/>"Requests"
        </NavLink>
        <NavLink to="/work" section="work"><Icon name={icons.audio_lines}/>"Work"</NavLink>
        <NavLink to="/operators" section="operators">
          <Icon name={icons.contact}/>"Operators"
        </NavLink>
        <NavLink to="/areas" section="areas"><Icon name={icons.map}/>"Areas"</NavLink>
        if @is_coordinator {
          <NavLink to="/team" section="team"><Icon name={icons.users}/>"Team"</NavLink>
        }
      </nav>
      <div class="row me">
        <a href="/account" aria-label="Your account">
          <Avatar name={@name}/>
          <span class="wide-only">{@name}</span>
        </a>
        // This waits for unfinished saves itself, and holds even if the tab is closed meanwhile.
        <button class="ghost icon end" aria-label="Sign out" on.click={Server.sign_out("/")}>
          <Icon name={icons.log_out}/>
        </button>
      </div>
    </header>
    <main class="flow">children()</main>
  </div>
  <dialog.ConfirmDialog/>
  <toasts.ToastList/>
  <tooltips.Tooltips/>
}

// `section` is the first part of the address of each screen that the link stands for.
view NavLink(to: Href, section: Str, children: view()) {
  <a href={to} aria-current={if (router.segments().first() else "") == section { "page" }}>
    children()
  </a>
}

// The top of a screen. Its children are the screen's buttons.
pub view Heading(title: Str, detail: Str, children: view()) {
  <title>"{title} · Quiet Day"</title>
  <header>
    <hgroup><h1>{title}</h1><p>{detail}</p></hgroup>
    children()
  </header>
}
