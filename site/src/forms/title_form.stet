import unicode
import ../rules/refusal { Refusal }
import ./form_dialog { FormDialog }

// Asks for the club's name.
pub view TitleForm(heading: Str, title: Str, children: view(), on.save: Text, on.close) {
  var typed: Text = title
  var refusal: Refusal? = none

  fn save() {
    name = unicode.trim(@typed)
    if name.is_empty() {
      @refusal = :no_name
      return
    }

    on.save(name)
    on.close()
  }

  <FormDialog title={heading} refusal={@refusal} on.save={save()} on.close={on.close()}>
    <label>
      "The club's name" <input required autocomplete="off" name="name" value={edit @typed}/>
    </label>
    children()
  </FormDialog>
}
