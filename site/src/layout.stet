// What the screens share.
import drafts
import icons { Icon }
import router
import widgets/dialog
import widgets/toasts
import ../../src/account
import ../../src/profiles
import ./sign_in { SignInAgain }

// Goes around every screen.
pub view Layout(children: view()) {
  <title>"Share an Author"</title>
  if Server.session_ended { <SignInAgain/> }

  // An invisible screen keeps its typing and its scroll position.
  <div class.signed-out={Server.session_ended}>
    children()
    <dialog.ConfirmDialog/>
    <toasts.ToastList/>
  </div>

  // The last title wins, and the screen's may be private.
  if Server.session_ended { <title>"Sign in again"</title> }
}

// Goes around the screens that need an account.
pub view Shell(children: view()) in Layout {
  live is_staff = await Server.account.is_staff()
  live profile = await Server.profiles.mine()

  // This is how a librarian sees their price fall without reloading.
  task live { await Server.follow_changes() }

  <div class="shell">
    <header>
      <a class="brand" href="/"><Icon name={icons.book_open}/>"Share an Author"</a>
      <nav>
        <a href="/" aria-current={if is_under("") or is_under("tours") { "page" }}>
          <Icon name={icons.library}/>"Tours"
        </a>
        if @profile is some(profile) {
          <a href="/mine" aria-current={if is_under("mine") or is_under("post") { "page" }}>
            <Icon name={icons.calendar_check}/>
            if profile.kind is :author { "My tours" } else { "Our visits" }
          </a>
        }
        <a href="/profile" aria-current={if is_under("profile") { "page" }}>
          <Icon name={icons.circle_user}/>"Profile"
        </a>
        if @is_staff {
          <a href="/people" aria-current={if is_under("people") { "page" }}>
            <Icon name={icons.users}/>"People"
          </a>
        }
      </nav>
      <div class="row">
        if @profile is some(profile) { <span class="muted wide-only whoami">{profile.name}</span> }
        <button class="ghost" on.click={Server.sign_out("/")}>"Sign out"</button>
      </div>
    </header>
    children()
  </div>
}

fn is_under(segment: Str) -> Bool { (router.segments().first() else "") == segment }

// A narrow column for a form, with the bar above it.
pub view Settings(children: view()) in Shell {
  <main class="flow narrow">
    <drafts.UnsavedDrafts/>
    children()
  </main>
}

// The same for someone who isn't signed in.
pub view Plain(children: view()) in Layout { <main class="flow narrow">children()</main> }

// An input and its label. If what's typed is refused, Stet puts the reason after the label, inside
// the div.
pub view Field(label: Str, ...input) {<div><label>{label} <input .../></label></div>}

// The same for an amount of money, which has to be filled in.
pub view DollarField(label: Str, ...input) {
  <div>
    <label>
      {label}
      <span class="input">
        <span aria-hidden="true">"$"</span>
        <input inputmode="decimal" aria-label={label} required .../>
      </span>
    </label>
  </div>
}
