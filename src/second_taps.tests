// A guest's second tap on one spot, when the first has put another button there. These need a
// layout, so they run in Chromium.
import test_tabs { BrowserTab, css }
import server/scenarios { TestClient, wait }
import ./center {
  Spot, at_dawn, checked_in, enter, hired, middle_of, room_day, set_quiet, tap, wait_until,
}

with scenarios, test_tabs

fn periods(tab: BrowserTab) -> List<Text> { tab.texts(css(".periods li")) }

fn tap_twice(tab: BrowserTab, button: Str, gap: Duration) {
  spot = middle_of(tab, button)
  tap(tab, spot)
  wait(gap)
  tap(tab, spot)
}

test "two taps start one rest, and two more end it" {
  set_time_limit(120s)
  gap = each(500ms, 1500ms)
  at_dawn(() => {
    mei = hired("Mei")
    (ann, ann_id) = checked_in(mei, "Ann", "301")
    enter(mei, ann_id, :lunch, "11:30", "12:30")
    enter(mei, ann_id, :towels, "11:00", "11:20")
    wait_until("11:01")
    phone = ann.open_tab("/")
    phone.resize(390, 844)
    tap_twice(phone, "30 minutes", gap)
    wait(3s)
    expect phone.is_visible("You're resting until 11:35.")
    expect room_day(mei, ann_id).agenda.flags.map(it => it.errand.item.name) == ["towels"]

    tap_twice(phone, "I'm up now", 500ms)
    wait(3s)
    expect phone.is_visible("30 minutes") and phone.texts(css("h1")) == ["Next knock at 11:20"]
  })
}

test "two clicks on one period's × leave her the next, which she can remove a moment later" {
  set_time_limit(120s)
  at_dawn(() => {
    (ann, _) = checked_in(hired("Mei"), "Ann", "301")
    set_quiet(ann, "13:00", "15:00")
    set_quiet(ann, "22:00", "07:00")
    wait_until("11:01")
    tab = ann.open_tab("/")
    tab.resize(1280, 900)
    spot = middle_of(tab, "Remove 13:00–15:00")
    tap_twice(tab, "Remove 13:00–15:00", 700ms)
    wait(3s)
    expect periods(tab) == ["22:00–07:00"]
    tap(tab, spot)
    expect periods(tab).is_empty()
  })
}
