import unicode
import ../changes
import ../club
import ../rules/member { Member, MemberId }
import ../rules/refusal { Refusal }
import ./entries { Climb, Km, in_km, in_meters }
import ./form_dialog { FormDialog }

const newcomer = Member { name: "", longest_day: 15_000, hardest_climb: 900 }

// Edits the member with this id, or adds one if there's no id.
pub view MemberForm(on.close, on.removed, id: MemberId? = none) {
  var before = (if id is some(known) { club.book.members.get(known) } else { none }) else newcomer

  var name = @before.name
  var longest_day: Km? = Km.of(in_km(@before.longest_day))
  var hardest_climb: Climb? = Climb.of(@before.hardest_climb)
  var is_resting = @before.is_resting
  var refusal: Refusal? = none

  fn save() {
    member = Member {
      name: unicode.trim(@name),
      longest_day: in_meters(@longest_day else return),
      hardest_climb: @hardest_climb else return,
      is_resting: @is_resting,
    }

    save_member(id, @before, member) catch reason {
      @refusal = reason
      return
    }

    on.close()
  }

  fn remove() {
    known = id else return
    remove_member(known, @before) catch reason {
      @refusal = reason
      return
    }

    on.removed()
  }

  <FormDialog
    title={if id is none { "New member" } else { "Edit member" }}
    refusal={@refusal}
    can_remove={id is not none}
    on.save={save()}
    on.remove={remove()}
    on.close={on.close()}
  >
    <label>"Name" <input required autocomplete="off" name="name" value={edit @name}/></label>
    <div class="pair">
      <label>
        "Longest day (km)"
        <input required inputmode="decimal" name="longest_day" value={edit @longest_day}/>
      </label>
      <label>
        "Most climb (m)"
        <input required inputmode="numeric" name="hardest_climb" value={edit @hardest_climb}/>
      </label>
    </div>
    <small>"What they're comfortable with from road to road, including the side trails."</small>
    <label>
      <input type="checkbox" name="is_resting" checked={edit @is_resting}/>
      "Resting, so don't plan trips for them"
    </label>
  </FormDialog>
}

fn save_member(id: MemberId?, before: Member, member: Member) {
  if member.name.is_empty() { fail Refusal.no_name }
  match id {
    some(known) => changes.make("Saved {member.name}.", book => {
      changes.check_unchanged(before, book.members.get(known))
      book.correct_member(known, member)
    })
    none => changes.make("Added {member.name}.", book => book.add_member(member))
  }
}

fn remove_member(id: MemberId, before: Member) {
  changes.make("Removed {before.name}.", book => {
    changes.check_unchanged(before, book.members.get(id))
    book.remove_member(id)
  })
}
