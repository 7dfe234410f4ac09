// What the screens share.
import avatar { Avatar }
import icons { Icon }
import router
import widgets/dialog
import widgets/toasts
import ../../src/account
import ../../src/queue
import ./sign_in { SignInAgain }

// Goes around every screen.
pub view Layout(children: view()) {
  <title>"Defects We Grade Alike"</title>
  if Server.session_ended { <SignInAgain/> }

  // An invisible screen keeps its typing and its scroll position.
  <div class.signed-out={Server.session_ended}>children()</div>

  // The last title wins, and the screen's may be private.
  if Server.session_ended { <title>"Sign in again"</title> }
}

// Goes around a visitor's forms.
pub view NarrowLayout(children: view()) in Layout { <main class="flow narrow">children()</main> }

// Goes around the screens that need an account.
pub view Shell(children: view()) in Layout {
  live me = await Server.account.me()
  live backlog = await Server.queue.backlog()
  live section = router.segments().first() else ""

  // This shows what colleagues have done meanwhile.
  task live { await Server.follow_changes() }

  <div class="shell">
    <header>
      <a class="brand" href="/"><Icon name={icons.hard_hat}/>"Defects We Grade Alike"</a>
      <nav>
        <a href="/" aria-current={if @section is "" | "defects" { "page" }}>
          <Icon name={icons.book_open}/>
          "Guide"
        </a>
        <a href="/grade" aria-current={if @section == "grade" { "page" }}>
          <Icon name={icons.clipboard_check}/>
          <span>
            "To grade "
            if @backlog.count > 0 { <span class="badge primary">"{@backlog.count}"</span> }
          </span>
        </a>
        if @me.is_chief {
          <a href="/boundaries" aria-current={if @section == "boundaries" { "page" }}>
            <Icon name={icons.split}/>
            "Boundaries"
          </a>
          <a href="/people" aria-current={if @section == "people" { "page" }}>
            <Icon name={icons.users}/>
            "People"
          </a>
        }
      </nav>
      <div class="row">
        <a href="/account" aria-label="Your account" title={@me.name}><Avatar name={@me.name}/></a>
        // This waits for unfinished saves itself, and holds even if the tab is closed meanwhile.
        <button
          class="ghost icon"
          aria-label="Sign out"
          title="Sign out"
          on.click={Server.sign_out("/")}
        >
          <Icon name={icons.log_out}/>
        </button>
      </div>
    </header>
    <main class="flow">children()</main>
  </div>
  <dialog.ConfirmDialog/>
  <toasts.ToastList/>
}

// An input and its label. If what's typed is refused, Stet puts the reason after the label, inside
// the div.
pub view Field(label: Str, ...input) {<div><label>{label} <input .../></label></div>}

// Stands in for a list that has nothing in it.
pub view Empty(title: Str, children: view()) {
  <div class="empty"><h3>{title}</h3><p>children()</p></div>
}
