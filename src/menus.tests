// The menus on a post and on an answer.
import test_tabs { css }
import server/scenarios
import ./helpers { answered, in_office, joined, started }
import ./main { play }

test "the items in a post's or an answer's menu line up" with scenarios, test_tabs {
  play(() => {
    _ = started(joined("ann"), "Pay")
    _ = answered(in_office("hana"), 1)
    tab = joined("mo", :moderator).open_tab("/threads/1")
    tab.click(each("More for post 1", "More for answer 1"))
    expect tab.is_visible("Open in moderation")
    lefts = tab.bounding_boxes(css("[role=menuitem] > svg")).map(it => it.x)
    expect lefts.size >= 3 and lefts.min() == lefts.max()
  })
}
