// Lets a planner suppose that deals are signed or lost. The ids are in the address, with commas
// between them, so a supposition can be sent to a colleague.
import calls
import text_search
import widgets/combobox
import ../../src/what_if { Pick, WhatIf }

pub fn read_what_if(signed: Str, lost: Str) -> WhatIf {
  WhatIf { signed: ids_in(signed), lost: ids_in(lost) }
}

fn ids_in(text: Str) -> List<Text> {
  text.split(',').list().filter(id => not id.is_empty()).map(id => Text(id))
}

pub view WhatIfPanel(edit signed: Text, edit lost: Text) {
  live fresh = Server.what_if.picks(read_what_if(@signed, @lost))
  live latest = calls.keep_previous(@fresh)
  live is_supposing = not @signed.is_empty() or not @lost.is_empty()

  picks = @latest.value else return

  if picks.open.is_empty() and not @is_supposing { return }
  <div class="card what-if" class.supposing={@is_supposing}>
    <PickField
      id="if-signed"
      label="What if we sign"
      chosen={still_chosen(@signed, picks.signed + picks.open)}
      open={picks.open}
      on.change={@signed = value}
    />
    <PickField
      id="if-lost"
      label="and lose"
      chosen={still_chosen(@lost, picks.lost + picks.open)}
      open={picks.open}
      on.change={@lost = value}
    />
    if @is_supposing {
      <p class="row">
        "This is only a supposition. A later phase brings along the ones before it."
        <button class="link" on.click={(@signed, @lost) = ("", "")}>"Back to the real plan"</button>
      </p>
    }
  </div>
}

// The server's answer may be for an earlier choice, so it only says which ids can apply.
fn still_chosen(ids: Str, known: [Pick]) -> List<Pick> {
  Set.of(ids_in(ids)).keys().filter_map(id => known.first_where(pick => pick.id == id))
}

view PickField(id: HtmlName, label: Str, chosen: [Pick], open: [Pick], on.change: Text) {
  var search = ""

  <div class="pick">
    <label for={id}>{label}</label>
    <combobox.MultiSelect
      id={id}
      placeholder="Choose proposals"
      chosen={chosen.map(as_option)}
      options={open.filter(pick => text_search.contains(pick.label, @search)).map(as_option)}
      on.search={@search = value}
      on.change={on.change(value.map(option => option.value).join(","))}
    />
  </div>
}

fn as_option(pick: Pick) -> combobox.Option {
  combobox.Option { value: pick.id, label: pick.label }
}
