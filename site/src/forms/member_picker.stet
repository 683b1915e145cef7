import text_search
import widgets/combobox
import ../club
import ../rules/member { MemberId }

// Picks any number of members. `if_none` says what it means to pick nobody. `on.type` is given
// the text that's left in the field, which chooses nobody by itself.
pub view MemberPicker(
  id: HtmlName,
  label: Str,
  if_none: Str,
  chosen: [MemberId],
  on.choose: List<MemberId>,
  on.type: Text,
) {
  var search = ""
  live everyone =
    club.standings.map(it => combobox.Option { value: "{Int(it.id)}", label: it.member.name })

  <div class="picker">
    <label for={id}>{label}</label>
    <combobox.MultiSelect
      id={id}
      placeholder={if chosen.is_empty() { if_none } else { "" }}
      chosen={@everyone.filter(option => chosen.any(member => "{Int(member)}" == option.value))}
      options={@everyone.filter(option => text_search.contains(option.label, @search))}
      on.search={
        @search = value
        on.type(value)
      }
      on.change={on.choose(value.filter_map(option => MemberId(try option.value.to_int())))}
    />
  </div>
}
