import widgets/dialog
import ../bench
import ../rules/packhouse { NameProblem, longest_name }

// Asks for a new name for the sorter with this id. With no id, it adds a sorter.
pub view NameDialog(id: Int? = none, old_name: Str = "", on.close) {
  var name: Text = old_name
  var problem: NameProblem? = none
  title = if id is none { "Add a sorter" } else { "Rename {old_name}" }

  fn save() {
    {
      if id is some(known) { bench.rename_sorter(known, @name) } else { bench.add_sorter(@name) }
    } catch NameProblem(found) {
      @problem = found
      return
    }

    on.close()
  }

  <dialog.Dialog aria-label={title} on.close={on.close()}>
    <form on.submit={save()}>
      <h2>{title}</h2>
      <label>
        "Name" <input autofocus autocomplete="off" value={edit @name} on.input={@problem = none}/>
      </label>
      if @problem is some(found) { <p class="danger" role="alert">{explain(found)}</p> }
      <footer>
        <button type="button" on.click={on.close()}>"Cancel"</button>
        <button class="primary">"Save"</button>
      </footer>
    </form>
  </dialog.Dialog>
}

fn explain(problem: NameProblem) -> Text {
  match problem {
    :blank => "Type a name first."
    :too_long => "Keep it to {longest_name} letters."
    :taken => "Somebody already has that name. Try adding an initial."
  }
}
