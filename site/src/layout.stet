// What the screens share.
import avatar { Avatar }
import icons { Icon }
import router
import widgets/dialog
import widgets/toasts
import ../../src/account
import ../../src/queue
import ./sign_in { SignInAgain }

// Goes around every screen.
pub view Layout(children: view()) {
  <title>"Defects We Grade Alike"</title>
  if Server.session_ended { <SignInAgain/> }

  // An invisible screen keeps its typing and its scroll position.
  <div class.signed-out={Server.session_ended}>children()</div>

  // The last title wins, and the screen's may be private.
  if Server.session_ended { <title>"Sign in again"</title> }
}

// Goes around a visitor's forms.
pub view NarrowLayout(children: view()) in Layout { <main class="flow narrow">children()</main> }

// Goes around the screens that need an account.
pub view Shell(children: view()) in Layout {
  live me = await Server.account.me()
  live backlog = await Server.queue.backlog()

  // This shows what colleagues have done meanwhile.
  task live { await Server.follow_changes() }

  <div class="shell">
    <header>
      <a class="brand" href="/" aria-label="Defects We Grade Alike">
        <Icon name={icons.hard_hat}/><span>"Defects We Grade Alike"</span>
      </a>
      <nav>
        <NavLink href="/" section="" label="Guide" icon={icons.book_open}/>
        <NavLink
          href="/grade"
          section="grade"
          label="To grade"
          icon={icons.clipboard_check}
          count={@backlog.count}
        />
        <NavLink href="/examples" section="examples" label="Examples" icon={icons.list}/>
        if @me.is_chief {
          <NavLink href="/boundaries" section="boundaries" label="Boundaries" icon={icons.split}/>
          <NavLink href="/people" section="people" label="People" icon={icons.users}/>
        }
      </nav>
      <div class="row">
        <a href="/account" aria-label="Your account" title={@me.name}><Avatar name={@me.name}/></a>
        // This waits for unfinished saves itself, and holds even if the tab is closed meanwhile.
        <button
          class="ghost icon"
          aria-label="Sign out"
          title="Sign out"
          on.click={Server.sign_out("/")}
        >
          <Icon name={icons.log_out}/>
        </button>
      </div>
    </header>
    <main class="flow">children()</main>
  </div>
  <dialog.ConfirmDialog/>
  <toasts.ToastList/>
}

// `section` is the first part of the path. A defect's screens are part of the guide.
view NavLink(href: Href, section: Str, label: Str, icon: icons.Drawing, count: Int = 0) {
  live current = router.segments().first() else ""
  live is_current = @current == section or (@current == "defects" and section.is_empty())

  <a href={href} aria-current={if @is_current { "page" }}>
    <Icon name={icon}/>
    {label}
    if count > 0 { <span class="badge">"{count}"</span> }
  </a>
}

// An input and its label. If what's typed is refused, Stet puts the reason after the label, inside
// the div.
pub view Field(label: Str, ...input) {<div><label>{label} <input .../></label></div>}

// Stands in for a list that has nothing in it.
pub view Empty(title: Str, children: view()) {
  <div class="empty"><h3>{title}</h3><p>children()</p></div>
}
