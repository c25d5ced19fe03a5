// A person's weekly hours and time off, with a director's forms for changing them.
import calls
import widgets/dialog
import ../../src/hours { PersonHours }
import ./layout { Field, FormButtons }
import ./time_off_dialog { TimeOffDialog }
import ./week_parts { WeekOptions, full_date, span_dates }

pub view WeeklyHoursSection(person: PersonHours) {
  var is_changing = false

  <section id="weekly-hours">
    <header>
      <h2>"Weekly hours"</h2>
      if person.may_change {
        <button on.click={@is_changing = true}>"Change hours"</button>
      }
    </header>
    <ul class="list">
      <li><div>"Now"</div><b>"{person.usual_hours} h"</b></li>
      for change in person.coming_changes key change.from {
        <li><div>"From {full_date(change.from)}"</div><b>"{change.hours} h"</b></li>
      }
    </ul>
    if @is_changing {
      <WeeklyHoursDialog person={person} on.close={@is_changing = false}/>
    }
  </section>
}

view WeeklyHoursDialog(person: PersonHours, on.close) {
  live decision = calls.deciding_on(person.contract)

  <dialog.Dialog aria-label="Weekly hours" on.close={on.close()}>
    <h2>"{person.profile.name}'s weekly hours"</h2>
    <form
      on.submit={
        await Server.hours.set_weekly(person.id, @decision.seen, form)
        on.close()
      }
    >
      <div class="pair">
        <Field label="Hours a week" name="hours" type="number" value={person.usual_hours} required/>
        <label>
          "From the week of"
          <select name="from"><WeekOptions this_week={person.this_week}/></select>
        </label>
      </div>
      <p class="muted">"This replaces any later change. Time off stays as it is."</p>
      <FormButtons label="Set hours" on.close={on.close()}/>
    </form>
  </dialog.Dialog>
}

pub view TimeOffSection(person: PersonHours) {
  var is_adding = false

  <section id="time-off">
    <header>
      <h2>"Time off"</h2>
      if person.may_change {
        <button on.click={@is_adding = true}>"Add time off"</button>
      }
    </header>
    if person.time_off.is_empty() { <p class="muted">"None is planned."</p> }
    <ul class="list">
      for off in person.time_off key (off.span.first, off.span.weeks, off.hours) {
        <li>
          <div>{span_dates(off.span)}</div>
          <b>
            if off.hours == 0 { "Away" } else { "Works {off.hours} h" }
          </b>
          if person.may_change {
            <button
              class="ghost small"
              aria-label="Cancel time off {span_dates(off.span)}"
              on.click={await Server.hours.cancel_time_off(person.id, off)}
            >
              "Cancel"
            </button>
          }
        </li>
      }
    </ul>
    if @is_adding {
      <TimeOffDialog person={person} on.close={@is_adding = false}/>
    }
  </section>
}
