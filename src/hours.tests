import test_tabs { css }
import server/scenarios { TestClient, wait }
import ../share/weeks { Span }
import ./account { signed_in }
import ./main { play, span, week }
import ./people { invited }
import ./workload

pub fn set_hours(director: TestClient, id: Str, from: Week, hours: WeeklyHours) {
  seen = Seen.of(director.send(Server.hours.of(id)).contract)
  director.send(Server.hours.set_weekly(id, seen, from, hours))
}

// `works` is the hours that they still work in each of those weeks.
pub fn take_off(
  director: TestClient,
  id: Str,
  weeks: Span,
  works: WeeklyHours = 0,
  covers: List<Cover> = [],
) {
  director.send(Server.hours.add_time_off(id, TimeOff { span: weeks, hours: works }, covers))
}

test "a director sets someone's hours and time off, which they can only read"
    with scenarios, test_tabs {
  play(() => {
    (mia, id) = invited("mia")
    (office, own) = (signed_in("admin").open_tab("/people/{id}"), mia.open_tab("/people/{id}"))
    office.click("Change hours")
    office.type("Hours a week", "32")
    office.type("From the week of", "Mar 15, 2027")
    office.click("Set hours")
    office.click("Add time off")
    office.type("From the week of", "Apr 5, 2027")
    office.type("Weeks", "2")
    office.click("Add")
    wait(15s)
    expect own.texts(css("#weekly-hours li > *")) == ["Now", "40 h", "From Mar 15, 2027", "32 h"]
    expect own.texts(css("#time-off li > *")) == ["Apr 5 – Apr 16, 2027", "Away"]
    available = mia.send(Server.workload.of(id, none)).load.weeks.map(it => it.available)
    expect available[..8] == [40, 40, 32, 32, 32, 0, 0, 32]
    expect own.count(css("#weekly-hours button, #time-off button")) == 0

    office.click("Cancel time off Apr 5 – Apr 16, 2027")
    expect office.is_visible("None is planned.")
  })
}

test "a director renames someone" with scenarios, test_tabs {
  play(() => {
    office = signed_in("admin").open_tab("/team")
    office.click(css("a.who"))
    office.click("Edit name and job")
    office.type("Name", "Dee Okafor")
    office.click("Save")
    expect office.texts(css("h1")) == ["Dee Okafor"]
  })
}

test "hours aren't changed for a week that has passed, or from a screen that's behind"
    with scenarios {
  play(() => {
    ((_, id), director) = (invited("mia"), signed_in("admin"))
    expect set_hours(director, id, week(-1), 20) fails e and e.message.contains("has passed")
    expect set_hours(director, id, week(105), 20) fails e and e.message.contains("next two years")
    expect take_off(director, id, span(-1, 2)) fails e and e.message.contains("has passed")

    stale = Seen.of(director.send(Server.hours.of(id)).contract)
    set_hours(director, id, week(4), 20)
    expect director.send(Server.hours.set_weekly(id, stale, week(0), 30)) fails e
      and e.code == "changed_elsewhere"
  })
}

test "nobody else sets hours, and a team member sees only their own" with scenarios {
  play(() => {
    ((mia, mia_id), (ann, ann_id)) = (invited("mia"), invited("ann", :lead))
    expect set_hours(mia, mia_id, week(0), 20) fails e and e.kind is :forbidden
    expect set_hours(ann, mia_id, week(0), 60) fails e and e.kind is :forbidden
    expect ann.send(Server.hours.of(mia_id)).usual_hours == 40
    expect mia.send(Server.hours.of(ann_id)) fails e
      and e.message == "You can only see your own workload."
  })
}
