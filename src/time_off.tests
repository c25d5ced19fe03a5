// Time off that's saved along with its cover.
import tasks
import server/scenarios { power_loss, start, wait }
import ./cover { Cover }
import ./decisions { reopen_deal }
import ./hours { take_off }
import ./main { pass_weeks, play, span, week }
import ./people { disable }
import ./person { TimeOff }
import ./proposal { Hours }
import ./reservations { lines, reserve, revise, staffing }
import ./studio { Studio }
import ./workload { load }

// The reserved hours are these:
//
//                                 1  2  3  4  5  6
//     Mia   Report, signed       24 24 24 24 24 24
//           Logo, signed                  12 12
//           Pitch, open                10
//     Raj   signed               10 10 10 10 10 10
pub data Spring { studio: Studio, report: Text, logo: Text, pitch: Text }

// The weeks of that table.
pub const spring_weeks = span(1, 6)

pub fn Spring.new() -> Spring {
  studio = Studio()
  _ = studio.signed("Retainer", studio.raj, span(1, 6), 10)
  Spring {
    report: studio.signed("Report", studio.mia, span(1, 6), 24),
    logo: studio.signed("Logo", studio.mia, span(4, 2), 12),
    pitch: studio.open("Pitch", studio.mia, span(3, 1), 10),
    studio,
  }
}

// Cover for the proposal's earliest reservation, as that is now.
fn Spring.cover(self, proposal_id: Str, person_id: Str, hours: Hours) -> Cover {
  Cover { proposal_id, seen: lines(@studio.director, proposal_id)[0], person_id, hours }
}

// Gives Mia time off in weeks 3 and 4.
fn Spring.send_mia_away(self, covers: List<Cover>, works: Int = 0) {
  take_off(@studio.director, @studio.mia, span(3, 2), works, covers)
}

pub fn Spring.has_time_off(self) -> Bool {
  not @studio.director.send(Server.hours.of(@studio.mia)).time_off.is_empty()
}

pub fn Spring.is_untouched(self) -> Bool {
  not @has_time_off() and staffing(@studio.director, @report) == ["Mia 24 h 1-6"]
}

test "time off is saved with its cover, which stays once it's cancelled" with scenarios {
  play(() => {
    spring = Spring()
    Studio { director, mia, raj, wes, .. } = spring.studio
    spring.send_mia_away([spring.cover(spring.report, raj, 24), spring.cover(spring.logo, wes, 12)])
    loads: List<Text> = ["24 24 0-10 0 36 24", "10 10 34 34 10 10", "0 0 0 12 0 0"]
    expect spring.has_time_off()
      and [mia, raj, wes].map(id => load(director, id, spring_weeks)) == loads

    director.send(Server.hours.cancel_time_off(mia, TimeOff { span: span(3, 2), hours: 0 }))
    expect not spring.has_time_off()
      and [mia, raj, wes].map(id => load(director, id, spring_weeks)) == loads
  })
}

type Mishap = no_cover | no_room | same_person | disabled | changed | reopened | twice

test "nothing is saved if any cover is refused, or signed work still wouldn't fit" with scenarios {
  play(() => {
    spring = Spring()
    Spring { studio, report, logo, .. } = spring
    var covers: List<Cover> = [
      spring.cover(report, studio.raj, 24),
      spring.cover(logo, studio.wes, 12),
    ]
    words: Str = match each(Mishap.all) {
      :no_cover => {
        covers.truncate(1)
        "Mia would have 12 h of signed work in the week of Mar 29, 2027, but only 0 h to do it in."
      }
      :no_room => {
        _ = studio.signed("Copy", studio.wes, span(4, 1), 30)
        "Wes would have 42 h of signed work in the week of Mar 29, 2027, but only 40 h to do it in."
      }
      :same_person => {
        covers[1].person_id = studio.raj
        "Raj would have 46 h of signed work in the week of Mar 29, 2027, but only 40 h to do it in."
      }
      :disabled => {
        covers[1].person_id = studio.sue
        disable(studio.director, studio.sue)
        "Logo: Sue has been disabled. Choose someone else."
      }
      :changed => {
        revise(studio.director, logo, it => { it.hours = 14 })
        "Logo: That reservation has changed since it was shown. Look at it again."
      }
      :reopened => {
        reopen_deal(studio.director, logo)
        "Logo: It's no longer signed, so it needs no cover."
      }
      :twice => {
        covers.push(copy covers[0])
        "Report: That reservation has changed since it was shown. Look at it again."
      }
    }

    expect spring.send_mia_away(covers) fails e and e.message == words
    expect spring.is_untouched() and staffing(studio.director, logo).size == 1
  })
}

test "a power cut leaves time off with all of its cover, or with none" with scenarios {
  play(() => {
    spring = Spring()
    Studio { director, mia, raj, wes, .. } = spring.studio
    covers: List<Cover> = [spring.cover(spring.report, raj, 24), spring.cover(spring.logo, wes, 12)]
    delay = 1ms * each(0..=10)
    _ = tasks.map_index(2, n => {
      if n == 0 {
        spring.send_mia_away(covers) catch _ {}
      } else {
        wait(delay)
        power_loss()
      }
    })

    start([])
    is_covered = load(director, mia, spring_weeks) == "24 24 0-10 0 36 24"
      and load(director, wes, spring_weeks) == "0 0 0 12 0 0"
    expect (spring.has_time_off() and is_covered) or spring.is_untouched()
  })
}

test "someone who still works some hours needs cover only for the rest" with scenarios {
  play(() => {
    spring = Spring()
    raj = spring.studio.raj
    expect spring.send_mia_away([spring.cover(spring.report, raj, 15)], works: 20) fails e
      and e.message.starts_with("Mia would have 21 h of signed work in the week of Mar 29")
    expect spring.is_untouched()
    spring.send_mia_away([spring.cover(spring.report, raj, 16)], works: 20)
    expect spring.has_time_off()
      and load(spring.studio.director, spring.studio.mia, spring_weeks) == "24 24 8-18 20 36 24"
  })
}

test "cover is only for their own signed hours in those weeks" with scenarios {
  play(() => {
    spring = Spring()
    Spring { studio, .. } = spring
    refused: List<(Text, Str)> = [
      (spring.pitch, "no longer signed"),
      (studio.signed("Menu", studio.tom, span(3, 1), 5), "someone else's"),
      (studio.signed("Later", studio.mia, span(5, 1), 4), "none of the time off's weeks"),
    ]

    for (id, words) in refused {
      expect spring.send_mia_away([spring.cover(id, studio.wes, 4)], works: 40) fails e
        and e.message.contains(words)
    }
  })
}

test "two reservations of one project can each be covered" with scenarios {
  play(() => {
    spring = Spring()
    Spring { studio, report, logo, .. } = spring
    reserve(studio.director, report, studio.mia, span(2, 2), 6)
    second = Cover {
      ..spring.cover(report, studio.tom, 6),
      seen: lines(studio.director, report)[1],
    }

    spring.send_mia_away([
      spring.cover(report, studio.raj, 24),
      second,
      spring.cover(logo, studio.wes, 12),
    ])
    expect staffing(studio.director, report)
      == ["Mia 24 h 1-2", "Mia 6 h 2-2", "Raj 24 h 3-4", "Tom 6 h 3-3", "Mia 24 h 5-6"]
  })
}

test "someone's commitments are their signed reservations that aren't over" with scenarios {
  play(() => {
    studio = Spring().studio
    _ = studio.signed("Done", studio.mia, span(0, 2), 5)
    ending = studio.signed("Ending", studio.mia, span(0, 3), 5)
    reserve(studio.director, ending, studio.tom, span(3, 1), 5)
    pass_weeks(2)
    expect studio.director.send(Server.hours.commitments(studio.mia)).map(it => it.title)
      == ["Ending", "Report", "Logo"]
  })
}
