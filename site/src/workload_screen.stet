// The first screen charts everyone's certain and worst possible load.
import router
import ../../share/weeks { Week }
import ../../src/account
import ../../src/workload { PersonLoad }
import ./layout { Shell }
import ./load_bar { excess }
import ./team_chart { TeamChart }
import ./week_dialog { WeekDialog }
import ./week_parts { WeekPager, short_date, span_dates }
import ./what_if_panel { WhatIfPanel, read_what_if }

view WorkloadScreen(
  edit from: Week? = none,
  edit signed: Text = "",
  edit lost: Text = "",
) at "/" in Shell {
  live team = await Server.workload.team(@from, read_what_if(@signed, @lost))
  live me = await Server.account.me()
  var picked: (Text, Int)? = none

  // A team member sees only themselves, and their own screen has more to say.
  task go_to_own_screen {
    run while @me.role is :member

    router.replace("/people/{@me.id}")
  }

  <title>"Workload"</title>
  <header>
    <hgroup><h1>"Workload"</h1><p>{span_dates(@team.span)}</p></hgroup>
    <WeekPager from={edit @from} this_week={@team.this_week}/>
  </header>
  if @team.people.is_empty() and @me.role is :director {
    <p class="alert">
      <span>
        "To begin, "
        <a href="/team">"add your team"</a>
        " with their weekly hours. Leads can then reserve those hours for their proposals."
      </span>
    </p>
  } else {
    <Summary people={@team.people}/>
  }
  if @me.role is not :member { <WhatIfPanel signed={edit @signed} lost={edit @lost}/> }
  <TeamChart
    people={@team.people}
    first={@team.span.first}
    weeks={@team.span.weeks}
    has_search
    on.pick={@picked = value}
  />
  if @picked is some((person_id, week)) {
    <WeekDialog
      person_id={person_id}
      week={week}
      what_if={read_what_if(@signed, @lost)}
      on.close={@picked = none}
    />
  }
}

// There's no total of the worst cases, since two people's may be in different alternatives.
view Summary(people: [PersonLoad]) {
  weeks = people.flat_map(person => person.weeks)
  (available, certain) = (weeks.sum(it => it.available), weeks.sum(it => it.certain))
  at_risk = people.count(person => person.weeks.any(week => excess(week) > 0))
  first_over = weeks.filter(week => excess(week) > 0).map(it => it.week).min()

  <dl class="stats">
    <div>
      <dt>"Certain"</dt>
      <dd>"{certain.with_commas()} h"</dd>
      <dd>"{certain * 100 / max(available, 1)}% of {available.with_commas()} h"</dd>
    </div>
    <div>
      <dt>"Free whatever happens"</dt>
      <dd>"{weeks.sum(it => max(0, it.available - it.worst)).with_commas()} h"</dd>
      <dd>"Left over even at worst"</dd>
    </div>
    <div>
      <dt>"Could be overloaded"</dt>
      <dd>{at_risk.with_noun("person", "people")}</dd>
      if first_over is some(week) {
        <dd class="danger">"First in the week of {short_date(week)}"</dd>
      } else {
        <dd class="success">"Everything fits"</dd>
      }
    </div>
  </dl>
}
