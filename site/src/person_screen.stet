// One person's screen.
import avatar { Avatar }
import editing { Draft }
import widgets/dialog
import ../../src/hours { PersonHours }
import ./hours_sections { TimeOffSection, WeeklyHoursSection }
import ./layout { Field, FormButtons, Shell }

view PersonScreen(id: Text) at "/people/{id}" in Shell {
  live person = await Server.hours.of(id)
  var is_renaming = false

  <title>{@person.profile.name}</title>
  <header>
    <Avatar name={@person.profile.name} class="large"/>
    <hgroup><h1>{@person.profile.name}</h1><p>{@person.profile.job}</p></hgroup>
    if @person.may_change {
      <button class="ghost" on.click={@is_renaming = true}>"Edit name and job"</button>
    }
  </header>
  <div class="columns">
    <WeeklyHoursSection person={@person}/>
    <TimeOffSection person={@person}/>
  </div>
  if @is_renaming {
    <RenameDialog person={@person} on.close={@is_renaming = false}/>
  }
}

view RenameDialog(person: PersonHours, on.close) {
  var draft = Draft.of(person.profile)

  <dialog.Dialog aria-label="Name and job" on.close={on.close()}>
    <h2>"Name and job"</h2>
    <form
      edits={edit @draft}
      key={person.id}
      on.submit={
        await Server.hours.rename(person.id, form)
        on.close()
      }
    >
      <Field label="Name" value={edit @draft.name} required/>
      <Field label="Job" value={edit @draft.job}/>
      <FormButtons label="Save" on.close={on.close()}/>
    </form>
  </dialog.Dialog>
}
