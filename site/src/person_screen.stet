// One person's screen.
import avatar { Avatar }
import editing { Draft }
import widgets/dialog
import ../../share/weeks { Week }
import ../../src/hours { PersonHours }
import ../../src/workload
import ./hours_sections { TimeOffSection, WeeklyHoursSection }
import ./layout { Field, FormButtons, Shell }
import ./person_chart { PersonChart }
import ./week_parts { WeekPager, span_dates }

view PersonScreen(id: Text, edit from: Week? = none) at "/people/{id}" in Shell {
  live person = await Server.hours.of(id)
  live breakdown = await Server.workload.of(id, @from)
  var is_renaming = false

  <title>{@person.profile.name}</title>
  <header>
    <Avatar name={@person.profile.name} class="large"/>
    <hgroup>
      <h1>{@person.profile.name}</h1>
      <p>
        if not @person.profile.job.is_blank() { "{@person.profile.job} · " } {span_dates(
          @breakdown.span
        )}
      </p>
    </hgroup>
    if @person.may_change {
      <button class="ghost" on.click={@is_renaming = true}>"Edit name and job"</button>
    }
    <WeekPager from={edit @from} this_week={@breakdown.this_week}/>
  </header>
  <PersonChart breakdown={@breakdown}/>
  <div class="columns">
    <WeeklyHoursSection person={@person}/>
    <TimeOffSection person={@person}/>
  </div>
  if @is_renaming {
    <RenameDialog person={@person} on.close={@is_renaming = false}/>
  }
}

view RenameDialog(person: PersonHours, on.close) {
  var draft = Draft.of(person.profile)

  <dialog.Dialog aria-label="Name and job" on.close={on.close()}>
    <h2>"Name and job"</h2>
    <form
      edits={edit @draft}
      key={person.id}
      on.submit={
        await Server.hours.rename(person.id, form)
        on.close()
      }
    >
      <Field label="Name" value={edit @draft.name} required/>
      <Field label="Job" value={edit @draft.job}/>
      <FormButtons label="Save" on.close={on.close()}/>
    </form>
  </dialog.Dialog>
}
