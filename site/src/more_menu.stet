// The menu on a post or an answer. Anyone can report from it, and `children` are its other items.
import icons { Icon }
import widgets/menus
import ../../share/targets { noun_for, number_for, Target }
import ./report_dialog { ReportDialog }

pub view MoreMenu(target: Target, i_reported: Bool, children: view()) {
  live name = "{noun_for(target)} {number_for(target)}"
  var is_reporting = false

  <menus.Menu class="ghost icon small end" aria-label="More for {@name}">
    view label() { <Icon name={icons.ellipsis}/> }
    <menus.MenuItem disabled={i_reported} on.click={@is_reporting = true}>
      <Icon name={icons.flag}/>
      if i_reported { "You've reported this" } else { "Report…" }
    </menus.MenuItem>
    children()
  </menus.Menu>
  if @is_reporting {
    <ReportDialog target={target} on.close={@is_reporting = false}/>
  }
}
