// The rarer things that a reader may do about a post.
import icons { Icon }
import widgets/menus
import ../../src/discussion { ShownPost }
import ../../src/moderation
import ./moderating { case_address }
import ./more_menu { MoreMenu }
import ./strike_dialog { StrikeDialog }

pub view PostMenu(post: ShownPost, has_shown_reply: Bool, on.hide_with_replies) {
  var is_striking = false

  <MoreMenu target={:post(post.id)} i_reported={post.i_reported}>
    if post.may_moderate {
      if not post.has_strike {
        <menus.MenuItem on.click={@is_striking = true}>
          <Icon name={icons.gavel}/>"Give a strike…"
        </menus.MenuItem>
      }
      <menus.MenuItem on.click={await Server.moderation.set_hidden(post.id, true)}>
        <Icon name={icons.eye_off}/>"Hide post"
      </menus.MenuItem>
      if has_shown_reply {
        <menus.MenuItem on.click={on.hide_with_replies()}>
          <Icon name={icons.list_x}/>"Hide with replies…"
        </menus.MenuItem>
      }
      <menus.MenuLink href={case_address(:post(post.id))}>
        <Icon name={icons.scale}/>"Open in moderation"
      </menus.MenuLink>
    }
  </MoreMenu>
  if @is_striking {
    <StrikeDialog id={post.id} alias={post.mask.name} on.close={@is_striking = false}/>
  }
}
