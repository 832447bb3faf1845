// The button that switches language, which is on every screen.
import test_tabs { BrowserTab, open_tab }
import server/scenarios
import ./center { at_dawn, checked_in, hired }

with scenarios, test_tabs

// The address's path, each of its parameters but the language, and its fragment.
fn place(tab: BrowserTab) -> List<Text> {
  parts = tab.address().replace("?", "&").replace("#", "&#").split('&').list().map(it => Text(it))
  parts.filter(part => not part.starts_with("lang="))
}

test "switching language and back keeps the rest of any address" {
  set_time_limit(120s)
  at_dawn(() => {
    mei = hired("mei")
    (ann, ann_id) = checked_in(mei, "ann", "301", has_routine: true)
    rest = each("", "?day=2027-03-04", "#a-code_1", "?day=2027-03-04#a-code_1")
    for_staff: List<Text> = ["/board", "/round", "/rooms", "/rooms/{ann_id}", "/people", "/account"]
    tabs = for_staff.map(path => mei.open_tab("{path}{rest}")) + [
      ann.open_tab("/my-room{rest}"),
      open_tab("/reset{rest}"),
      open_tab("/forgot-password{rest}"),
    ]
    for tab in tabs {
      before = place(tab)
      for language in ["中文", "English"] {
        tab.click(language)
        expect place(tab) == before
      }
    }
  })
}
