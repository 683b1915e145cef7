import unicode
import ../changes
import ../rules/refusal { Refusal }
import ./form_dialog { FormDialog }
import ./pasted_waypoints { filled_lines, read_waypoints }

// Adds many waypoints at once. If any one is refused, none is added.
pub view PasteForm(on.close) {
  var text = ""
  var refusal: Refusal? = none

  fn save() {
    add_waypoints(@text) catch reason {
      @refusal = reason
      return
    }

    on.close()
  }

  <FormDialog title="Paste waypoints" refusal={@refusal} on.save={save()} on.close={on.close()}>
    <label>
      "Name, km and height, one waypoint to a line"
      <textarea
        required
        name="list"
        rows="8"
        placeholder={"Cheonwangbong, 0, 1915\nJangteomok, 1.7, 1653"}
        value={edit @text}
      ></textarea>
    </label>
    <small>"Three columns copied from a spreadsheet work too."</small>
  </FormDialog>
}

fn add_waypoints(text: Str) {
  lines = filled_lines(text)
  waypoints = read_waypoints(text) catch line {
    fail Refusal.unreadable_line(line.number, unicode.trim(line.text))
  }

  if waypoints.is_empty() { return }
  changes.make("Added {waypoints.size.with_noun("waypoint", "waypoints")}.", book => {
    for i, waypoint in waypoints {
      book.add_waypoint(waypoint) catch _ {
        fail Refusal.line_taken(lines[i].number, unicode.trim(lines[i].text))
      }
    }
  })
}
