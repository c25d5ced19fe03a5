import server/scenarios
import ./hours { take_off }
import ./main { pass_weeks, play, span }
import ./people { disable }
import ./reservations { reserve, staffing }
import ./studio { Studio }
import ./proposals

test "the first person keeps the rest, and the same pass isn't made twice" with scenarios {
  play(() => {
    studio = Studio()
    report = studio.signed("Report", studio.mia, span(1, 6), 24)
    passing = studio.passing(report, studio.raj, span(3, 2), 8)
    studio.director.send(passing)
    expect studio.director.send(passing) fails e and e.message == has_changed
    expect staffing(studio.director, report)
      == ["Mia 24 h 1-2", "Mia 16 h 3-4", "Raj 8 h 3-4", "Mia 24 h 5-6"]
    expect studio.director.send(Server.proposals.list())[0].total_hours == 144
  })
}

test "passing everything leaves one reservation, which is joined to no other" with scenarios {
  play(() => {
    studio = Studio()
    report = studio.signed("Report", studio.mia, span(1, 6), 24)
    passing = studio.passing(report, studio.raj, span(1, 6), 24)
    studio.director.send(passing)
    expect staffing(studio.director, report) == ["Raj 24 h 1-6"]
    expect studio.director.send(passing) fails e and e.message.contains("released or passed on")

    reserve(studio.director, report, studio.mia, span(7, 1), 24)
    studio.pass(report, studio.mia, span(6, 1), 24)
    expect staffing(studio.director, report) == ["Raj 24 h 1-5", "Mia 24 h 6-6", "Mia 24 h 7-7"]
  })
}

test "a pass can't take a proposal past 200 reservations" with scenarios {
  set_time_limit(2m)
  play(() => {
    studio = Studio()
    report = studio.signed("Report", studio.mia, span(1, 6), 24)
    count = each(197, 198)
    for n in 1..count {
      reserve(studio.director, report, studio.wes, span(7 + n % 50, 1), 1)
    }

    if count == 197 {
      studio.pass(report, studio.raj, span(3, 2), 8)
      studio.pass(report, studio.raj, span(1, 2), 24)  // This adds none.
      expect staffing(studio.director, report).size == 200
    } else {
      expect studio.pass(report, studio.raj, span(3, 2), 8) fails e
        and e.message == "A proposal can have up to 200 reservations, and this would make 201."
      expect staffing(studio.director, report).size == 198
    }
  })
}

test "no piece may start over two years ahead" with scenarios {
  play(() => {
    studio = Studio()
    retainer = studio.open("Retainer", studio.mia, span(100, 10), 24)
    for weeks in [span(105, 5), span(100, 5)] {
      expect studio.pass(retainer, studio.raj, weeks, 8) fails e
        and e.message.contains("next two years")
    }

    studio.pass(retainer, studio.raj, span(104, 6), 24)
    studio.pass(retainer, studio.tom, span(100, 4), 24)
    expect staffing(studio.director, retainer) == ["Tom 24 h 100-103", "Raj 24 h 104-109"]
  })
}

test "only what a reservation still has to come is passed on, and its past is kept" with scenarios {
  play(() => {
    studio = Studio()
    report = studio.signed("Report", studio.mia, span(0, 6), 24)
    pass_weeks(2)
    refused: List<(Text, Span, Hours, Text)> = [
      (studio.raj, span(1, 5), 24, "That week has passed. Choose this week or a later one."),
      (studio.raj, span(2, 5), 24, "Choose weeks that the reservation covers."),
      (studio.raj, span(2, 4), 25, "The reservation only has 24 h a week to pass on."),
      (studio.mia, span(2, 4), 24, "Mia already has these hours. Choose someone else."),
      ("nobody", span(2, 4), 24, "That person is no longer on the team."),
    ]

    for (to, weeks, hours, words) in refused {
      expect studio.pass(report, to, weeks, hours) fails e and e.message == words
    }

    studio.pass(report, studio.raj, span(2, 4), 24)
    expect staffing(studio.director, report) == ["Mia 24 h 0-1", "Raj 24 h 2-5"]
  })
}

test "hours don't go to someone who is disabled, or away throughout" with scenarios {
  play(() => {
    studio = Studio()
    film = studio.open("Film", studio.mia, span(1, 6), 24)
    disable(studio.director, studio.sue)
    take_off(studio.director, studio.tom, span(1, 2))
    expect studio.pass(film, studio.sue, span(1, 2), 8) fails e
      and e.message == "Sue has been disabled. Choose someone else."
    expect studio.pass(film, studio.tom, span(1, 2), 8) fails e
      and e.message == "Tom has no hours in those weeks. Choose someone else."
    expect studio.pass(film, studio.tom, span(0, 4), 8) fails e
      and e.message.contains("Choose weeks")
    studio.pass(film, studio.tom, span(1, 3), 8)
  })
}

test "an open proposal's hours may go to someone with no room, but a signed one's can't"
    with scenarios {
  play(() => {
    studio = Studio()
    _ = studio.signed("Site", studio.raj, span(2, 1), 17)
    film = studio.open("Film", studio.mia, span(1, 2), 24)
    studio.ann.send(studio.passing(film, studio.raj, span(1, 2), 24))
    report = studio.signed("Report", studio.mia, span(1, 2), 24)
    expect studio.pass(report, studio.raj, span(1, 2), 24) fails e
      and e.message
        == "Raj would have 41 h of signed work in the week of Mar 15, 2027, but only 40 h to do it in."
    studio.pass(report, studio.raj, span(1, 2), 23)
  })
}

test "only someone who may change a reservation passes its hours on" with scenarios {
  play(() => {
    studio = Studio()
    for (client, id, words) in studio.outsiders() {
      expect client.send(studio.passing(id, studio.raj, span(1, 2), 8)) fails e
        and e.kind is :forbidden
        and e.message.contains(words)
    }
  })
}
