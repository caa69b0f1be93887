// What the screens share.
import icons { Icon }
import router
import widgets/dialog
import widgets/menus
import widgets/toasts
import ../../src/my_notice
import ../../src/nav
import ./closing_dialog { ClosingDialog }
import ./disabling_notice { DisablingNotice }
import ./sign_in { SignInAgain }

// Goes around every screen.
pub view Layout(children: view()) {
  <title>"A New Mask"</title>
  if Server.session_ended { <SignInAgain/> }

  // An invisible screen keeps its typing and its scroll position. Typing is never stored on the
  // device, which may be the employer's.
  <div class.signed-out={Server.session_ended} data-never-store="">children()</div>

  // The last title wins, and the screen's may be private.
  if Server.session_ended { <title>"Sign in again"</title> }
}

// Goes around the screens that need no account.
pub view Doorway(children: view()) in Layout { <main class="flow narrow">children()</main> }

// Goes around the screens that need an account. It doesn't say whose that is, so that a screenshot
// of a thread doesn't name the person who took it.
pub view Shell(children: view()) in Layout {
  live summary = await Server.nav.summary()
  live notice = await Server.my_notice.read()

  task live { await Server.follow_changes() }

  <div class="shell">
    <header>
      <a class="brand" href="/"><Icon name={icons.venetian_mask}/>"A New Mask"</a>
      <nav>
        <a href="/" aria-current={current("threads")}>
          <Icon name={icons.messages_square}/>"Threads"
        </a>
        <a href="/masks" aria-current={current("masks")}>
          <Icon name={icons.drama}/>
          "Your masks"
          if @summary.has_unread_answer {
            <span class="news" role="img" aria-label="has a new answer"></span>
          }
        </a>
        <a href="/strikes" aria-current={current("strikes")}>
          <Icon name={icons.scale}/>
          "Your strikes"
          if @summary.has_strike_news {
            <span class="news" role="img" aria-label="has news"></span>
          }
        </a>
        if @summary.waiting is some(waiting) {
          <a href="/moderation" aria-current={current("moderation")}>
            <Icon name={icons.gavel}/>
            "Moderation"
            if waiting > 0 { <span class="badge primary count">"{waiting}"</span> }
          </a>
        }
        <a href="/guide" aria-current={current("guide")}><Icon name={icons.book_open}/>"Guide"</a>
      </nav>
      <div class="row"><AccountMenu may_manage_people={@summary.is_admin}/></div>
    </header>
    <main class="flow">
      <DisablingNotice notice={@notice}/>
      children()
    </main>
  </div>
  <dialog.ConfirmDialog/>
  <toasts.ToastList/>
}

fn current(section: Str) -> Str? {
  if (router.segments().first() else "threads") == section { "page" } else { none }
}

view AccountMenu(may_manage_people: Bool) {
  var is_closing = false

  <menus.Menu class="ghost" aria-label="Account">
    view label() {
      <Icon name={icons.circle_user}/> <span class="wide-only">"Account"</span>
    }
    if may_manage_people { <menus.MenuLink href="/people">"People"</menus.MenuLink> }
    <menus.MenuLink href="/account">"Your password"</menus.MenuLink>
    <menus.MenuItem on.click={@is_closing = true}>"Close my account…"</menus.MenuItem>
    <menus.MenuItem on.click={Server.sign_out("/")}>"Sign out"</menus.MenuItem>
  </menus.Menu>
  if @is_closing { <ClosingDialog on.close={@is_closing = false}/> }
}
