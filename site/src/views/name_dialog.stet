import widgets/dialog
import ../rules/sheet { is_free_name }

// Asks for the name of a room or a category. `children` are any further buttons.
pub view NameDialog(
  title: Str,
  current: Str = "",
  taken: [Text],
  on.save: Text,
  on.close,
  children: view(),
) {
  var name = Text(current)
  live is_free = is_free_name(@name.trim(), taken.filter(other => other != current))

  <dialog.Dialog aria-label={title} on.close={on.close()}>
    <form
      on.submit={
        on.save(@name.trim())
        on.close()
      }
    >
      <h2>{title}</h2>
      <label>"Name" <input autofocus maxlength="40" value={edit @name}/></label>
      if not @is_free and not @name.is_blank() {
        <p class="danger" role="alert">"That name is already in use."</p>
      }
      <footer>
        children()
        <button type="button" on.click={on.close()}>"Cancel"</button>
        <button class="primary" disabled={not @is_free}>"Save"</button>
      </footer>
    </form>
  </dialog.Dialog>
}
