import unicode
import ../changes
import ./form_dialog { FormDialog }
import ./pasted_waypoints { Line, filled_lines, read_waypoints }

// Adds many waypoints at once. If any one is refused, none is added.
pub view PasteForm(on.close) {
  var text = ""
  var complaint: Text? = none

  fn save() {
    lines = filled_lines(@text)
    waypoints = read_waypoints(@text) catch line {
      @complaint = complain(line, "isn't a name, a distance and a height")
      return
    }

    if not waypoints.is_empty() {
      summary = "Added {waypoints.size.with_noun("waypoint", "waypoints")}."
      changes.make(summary, book => {
        for i, waypoint in waypoints {
          book.add_waypoint(waypoint) catch _ { fail lines[i] }
        }
      }) catch line {
        @complaint = complain(line, "is at a distance where there's already a waypoint")
        return
      }
    }

    on.close()
  }

  <FormDialog title="Paste waypoints" refusal={none} on.save={save()} on.close={on.close()}>
    <label>
      "Name, km and height, one waypoint to a line"
      <textarea
        required
        name="list"
        rows="8"
        placeholder={"Cheonwangbong, 0, 1915\nJangteomok, 1.7, 1653"}
        value={edit @text}
      ></textarea>
    </label>
    <small>"Three columns copied from a spreadsheet work too."</small>
    if @complaint is some(complaint) { <p class="alert danger" role="alert">{complaint}</p> }
  </FormDialog>
}

fn complain(line: Line, fault: Str) -> Text {
  "Line {line.number} {fault}: “{unicode.trim(line.text)}”"
}
