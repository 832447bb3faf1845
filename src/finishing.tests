// How soon a visit can be marked done.
import test_tabs { css }
import server/scenarios
import ./center { at_dawn, checked_in, claiming_next, enter, hired, seen_visit }
import ./visits

with scenarios, test_tabs

test "a slip onto Done at 06:00 doesn't lose the guest her dinner" {
  at_dawn(() => {
    mei = hired("Mei")
    (ann, ann_id) = checked_in(mei, "Ann", "301")
    enter(mei, ann_id, :dinner, "17:30", "18:30")
    mei.send(claiming_next(mei, ann_id))
    reply = mei.post_call(Server.visits.finish(ann_id, seen_visit(mei, ann_id)))
    expect ann.open_tab("/").texts(css("h1")) == ["Next knock at 18:30"]
    expect reply.status() == 400
  })
}
