import ../club
import ../rules/refusal { Refusal }
import ./form_dialog { FormDialog }
import ./pasted_waypoints { BadLine, read_waypoints }

// Adds many waypoints at once. If any one is refused, none is added.
pub view PasteForm(on.close) {
  var text = ""
  var bad_line: BadLine? = none
  var refusal: Refusal? = none

  fn save() {
    (@bad_line, @refusal) = (none, none)
    waypoints = read_waypoints(@text) catch line {
      @bad_line = line
      return
    }

    if not waypoints.is_empty() {
      summary = "Added {waypoints.size.with_noun("waypoint", "waypoints")}."
      club.change(summary, book => {
        for waypoint in waypoints { book.add_waypoint(waypoint) }
      }) catch reason {
        @refusal = reason
        return
      }
    }

    on.close()
  }

  <FormDialog title="Paste waypoints" refusal={@refusal} on.save={save()} on.close={on.close()}>
    <label>
      "Name, km and height, one waypoint to a line"
      <textarea
        required
        name="list"
        rows="8"
        placeholder={"Cheonwangbong, 0, 1915\nJangteomok, 1.7, 1653"}
        value={edit @text}
      ></textarea>
    </label>
    <small>"Three columns copied from a spreadsheet work too."</small>
    if @bad_line is some(line) {
      <p class="alert danger" role="alert">
        "Line {line.number} isn't a name, a distance and a height: “{line.text}”"
      </p>
    }
  </FormDialog>
}
