// The dialog that reserves someone's hours.
import editing { Draft }
import widgets/dialog
import ../../share/weeks { Span }
import ../../src/proposal { Reservation }
import ../../src/reservations { Line, Staffing }
import ./impact_views { DraftImpact }
import ./layout { Field, FormButtons }
import ./week_parts { WeekOptions, span_dates }

// A proposal's people often work side by side, so a new reservation starts with the last one's
// weeks.
fn suggestion(staffing: Staffing) -> Reservation {
  latest = staffing.lines.last()?.reservation.span
    else Span { first: staffing.this_week + 1, weeks: 4 }
  Reservation {
    person_id: "",
    span: Span { ..latest, first: max(latest.first, staffing.this_week) },
    hours: 16,
  }
}

// Changes `line`, or adds one if that's none.
pub view ReservationDialog(staffing: Staffing, line: Line?, on.close) {
  // A draft follows its value, but the suggestion mustn't move once it has been shown.
  var suggested = suggestion(staffing)
  var draft = Draft.of(line?.reservation else @suggested)
  live title = if line is none { "Reserve hours" } else { "Change hours" }
  live chosen = staffing.team.first_where(it => it.id == @draft.person_id.text())

  <dialog.Dialog aria-label="Reservation" class="roomy" on.close={on.close()}>
    <h2>{@title}</h2>
    <form
      edits={edit @draft}
      key={line?.id else staffing.proposal_id}
      on.submit={
        if line is some(saved) {
          await Server.reservations.change(staffing.proposal_id, saved.id, form)
        } else {
          // allow(unchecked-edit): this adds a reservation, and replaces none.
          await Server.reservations.add(staffing.proposal_id, form)
        }

        on.close()
      }
    >
      <ReservationFields draft={edit @draft} staffing={staffing} saved={line?.reservation}/>
      if @draft.value() is some(wanted) {
        <p class="muted">
          "{span_dates(wanted.span)} · {wanted.hours * wanted.span.weeks} h in all"
        </p>
        if @chosen is some(person) {
          <DraftImpact
            proposal_id={staffing.proposal_id}
            line_id={line?.id}
            wanted={wanted}
            chosen={person}
          />
        }
      }
      <FormButtons label={if line is none { "Reserve" } else { "Save" }} on.close={on.close()}/>
    </form>
  </dialog.Dialog>
}

view ReservationFields(edit draft: Draft<Reservation>, staffing: Staffing, saved: Reservation?) {
  // Someone who is disabled stays in the list only if the hours are theirs, or they're already
  // chosen.
  live offered = staffing.team.filter(it => {
    not it.is_disabled or it.id == saved?.person_id or it.id == @draft.person_id.text()
  })

  <div class="pair">
    <div>
      <label>
        "Who"
        <select value={edit @draft.person_id} required>
          <option value="">"Choose someone"</option>
          for teammate in @offered {
            profile = teammate.profile
            <option value={teammate.id}>
              if profile.job.is_blank() { {profile.name} } else { "{profile.name}, {profile.job}" }
            </option>
          }
        </select>
      </label>
    </div>
    <Field label="Hours each week" type="number" value={edit @draft.hours} required/>
  </div>
  <div class="pair">
    <div>
      <label>
        "From the week of"
        <select value={edit @draft.span.first}>
          <WeekOptions this_week={staffing.this_week} saved={saved?.span.first}/>
        </select>
      </label>
    </div>
    <Field label="Number of weeks" type="number" value={edit @draft.span.weeks} required/>
  </div>
}
