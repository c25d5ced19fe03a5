// The dialog in which a director enters time off, and chooses cover for the signed work in it.
import calls
import widgets/dialog
import ../../share/staleness { is_out_of_date }
import ../../share/weeks { Length, Span, Week }
import ../../src/cover { Cover }
import ../../src/hours { Commitment, PersonHours }
import ../../src/person { TimeOff, WeeklyHours }
import ../../src/proposal { Hours, Reservation }
import ../../src/substitutes { Need }
import ./layout { Field, FormButtons }
import ./substitute_list { Chosen, SubstituteList }
import ./week_parts { WeekOptions, span_dates }

// The cover that's being chosen for a commitment, which is kept as it was when that began.
data Choice { key id: (Text, Text), seen: Commitment, hours: Hours?, chosen: Chosen? = none }

// A copy of a proposal has the same ids for its lines, so those alone won't do.
fn key_of(commitment: Commitment) -> (Text, Text) { (commitment.proposal_id, commitment.line.id) }

fn weeks_in(commitment: Commitment, absence: Span?) -> Span? {
  commitment.line.reservation.span.shared_with(try absence)
}

pub view TimeOffDialog(person: PersonHours, on.close) {
  live commitments = Server.hours.commitments(person.id)
  var first_week: Week = person.this_week
  var length: Length? = 1
  var choices: List<Choice> = []
  live absence = @length.map(weeks => Span { first: @first_week, weeks })
  live listed = (@commitments else []).filter(it => weeks_in(it, @absence) is not none)

  fn add(first: Week, weeks: Length, hours: WeeklyHours) {
    off = TimeOff { span: Span { first, weeks }, hours }
    await Server.hours.add_time_off(
      person.id,
      off,
      covers(@choices, @listed, off.span),
    ) catch refusal {
      if is_out_of_date(refusal) and @commitments is some(current) {
        @choices = as_now_shown(@choices, current)
      }

      fail refusal
    }

    await on.close()
  }

  <dialog.Dialog aria-label="Time off" class="roomy" on.close={on.close()}>
    <h2>"Time off for {person.profile.name}"</h2>
    // allow(unchecked-edit): this adds time off, and each cover says what its reservation was.
    <form on.submit={await add(form)}>
      <div class="pair">
        <label>
          "From the week of"
          <select name="first" value={edit @first_week}>
            <WeekOptions this_week={person.this_week} saved={@first_week}/>
          </select>
        </label>
        <Field label="Weeks" name="weeks" type="number" value={edit @length} required/>
      </div>
      <Field
        label="Hours that they still work each week"
        name="hours"
        type="number"
        value="0"
        required
      />
      if not @listed.is_empty() {
        <div class="commitments">
          <h3>"Signed work in those weeks"</h3>
          for commitment in @listed key key_of(commitment) {
            shared = weeks_in(commitment, @absence) else continue
            others = @listed.filter(it => key_of(it) != key_of(commitment))
            <CommitmentCover
              commitment={commitment}
              shared={shared}
              other_cover={chosen_for(others, @choices, @absence)}
              choices={edit @choices}
            />
          }
        </div>
      }
      <FormButtons label="Add" on.close={on.close()}/>
    </form>
  </dialog.Dialog>
}

// What to send. Cover for a reservation that has since gone is sent too, so that it's refused in
// words and not left out unnoticed.
fn covers(choices: [Choice], listed: [Commitment], absence: Span) -> List<Cover> {
  var wanted = List<Cover>()
  for Choice { id, seen, hours, chosen } in choices {
    person = chosen else continue
    is_listed = listed.any(it => key_of(it) == id)
    if not is_listed and weeks_in(seen, absence) is none { continue }
    wanted.push(Cover {
      proposal_id: seen.proposal_id,
      seen: seen.line,
      person_id: person.id,
      hours: hours else fail calls.invalid("Enter the hours to pass on for {seen.title}."),
    })
  }

  wanted
}

// Once they've been told of a change, the same choices stand for the reservations as they are now.
fn as_now_shown(choices: [Choice], current: [Commitment]) -> List<Choice> {
  choices.filter_map(choice => Choice {
    ..choice,
    seen: try current.first_where(it => key_of(it) == choice.id),
  })
}

// The reservations that the cover chosen for these commitments would add.
fn chosen_for(commitments: [Commitment], choices: [Choice], absence: Span?) -> List<Reservation> {
  commitments.filter_map(commitment => {
    choice = try choices.first_where(it => it.id == key_of(commitment))
    Reservation {
      person_id: try choice.chosen?.id,
      span: try weeks_in(commitment, absence),
      hours: try choice.hours,
    }
  })
}

view CommitmentCover(
  commitment: Commitment,
  shared: Span,
  other_cover: List<Reservation>,
  edit choices: List<Choice>,
) {
  Commitment { title, client, line, .. } = commitment
  what = "{title}, {span_dates(shared)}"
  found = @choices.find_where(it => it.id == key_of(commitment))

  <div class="commitment">
    <div class="row">
      <span class="titled">
        {title}
        <small>"{client} · {line.reservation.hours} h a week · {span_dates(shared)}"</small>
      </span>
      if found is none {
        <button
          type="button"
          class="end"
          aria-label="Find cover for {what}"
          on.click={@choices.push(Choice {
            id: key_of(commitment),
            seen: commitment,
            hours: line.reservation.hours,
          })}
        >
          "Find cover"
        </button>
      } else {
        <button
          type="button"
          class="ghost end"
          aria-label="Remove cover for {what}"
          on.click={@choices.retain(it => it.id != key_of(commitment))}
        >
          "Remove cover"
        </button>
      }
    </div>
    if found is some(at) {
      <ChoiceFields
        what={what}
        shared={shared}
        other_cover={other_cover}
        choice={edit @choices[at]}
      />
    }
  </div>
}

view ChoiceFields(what: Str, shared: Span, other_cover: List<Reservation>, edit choice: Choice) {
  (proposal_id, line_id) = @choice.id

  <Field
    label="Hours to pass on each week"
    aria-label="Hours to pass on each week for {what}"
    type="number"
    min="1"
    max="168"
    value={edit @choice.hours}
    required
  />
  if @choice.hours is some(hours) {
    <SubstituteList
      label="Cover for {what}"
      need={Need { proposal_id, line_id, span: shared, hours, other_cover }}
      chosen={edit @choice.chosen}
    />
  }
}
