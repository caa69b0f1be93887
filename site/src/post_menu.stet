// The rarer things that a reader may do about a post.
import icons { Icon }
import widgets/menus
import ../../share/post_ids { number_of }
import ../../src/discussion { ShownPost }
import ../../src/moderation
import ../../src/reports
import ./moderating { case_address }
import ./report_dialog { ReportDialog }
import ./strike_dialog { StrikeDialog }

pub view PostMenu(post: ShownPost, has_shown_reply: Bool, on.hide_with_replies) {
  live number = number_of(post.id)
  var is_reporting = false
  var is_striking = false

  <menus.Menu class="ghost icon small end" aria-label="More for post {@number}">
    view label() { <Icon name={icons.ellipsis}/> }
    <menus.MenuItem disabled={post.i_reported} on.click={@is_reporting = true}>
      <Icon name={icons.flag}/>
      if post.i_reported { "You've reported this" } else { "Report…" }
    </menus.MenuItem>
    if post.may_moderate {
      if not post.has_strike {
        <menus.MenuItem on.click={@is_striking = true}>
          <Icon name={icons.gavel}/>"Give a strike…"
        </menus.MenuItem>
      }
      <menus.MenuItem on.click={await Server.moderation.set_hidden(post.id, true)}>
        <Icon name={icons.eye_off}/>"Hide post"
      </menus.MenuItem>
      if has_shown_reply {
        <menus.MenuItem on.click={on.hide_with_replies()}>
          <Icon name={icons.list_x}/>"Hide with replies…"
        </menus.MenuItem>
      }
      <menus.MenuLink href={case_address(:post(post.id))}>
        <Icon name={icons.scale}/>"Open in moderation"
      </menus.MenuLink>
    }
  </menus.Menu>
  if @is_reporting {
    <ReportDialog
      noun="post"
      on.send={await Server.reports.send(post.id, value)}
      on.close={@is_reporting = false}
    />
  }
  if @is_striking {
    <StrikeDialog id={post.id} alias={post.mask.name} on.close={@is_striking = false}/>
  }
}
