// The rarer things that a reader may do about a post.
import icons { Icon }
import widgets/menus
import ../../share/post_ids { number_of }
import ../../src/discussion { ShownPost }
import ./strike_dialog { StrikeDialog }

pub view PostMenu(post: ShownPost) {
  var is_striking = false

  if post.may_moderate {
    <menus.Menu class="ghost icon small end" aria-label="More for post {number_of(post.id)}">
      view label() { <Icon name={icons.ellipsis}/> }
      <menus.MenuItem on.click={@is_striking = true}>
        <Icon name={icons.gavel}/>"Give a strike…"
      </menus.MenuItem>
    </menus.Menu>
  }
  if @is_striking {
    <StrikeDialog id={post.id} alias={post.mask.name} on.close={@is_striking = false}/>
  }
}
