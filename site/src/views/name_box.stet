// The box in which pupils give a continent a name.
import browser
import widgets/dialog
import ../rules/naming
import ../session { Renaming }

pub view NameBox(renaming: Renaming) {
  var typed = renaming.continent.name

  // A press outside doesn't close it, so a stray finger on a class's whiteboard loses nothing.
  <dialog.AlertDialog
    class="name-box"
    aria-label="Rename a continent"
    on.close={session.stop_renaming()}
  >
    <form on.submit={session.rename(@typed)}>
      <label>
        "New name for {renaming.continent.name}"
        <input
          aria-label="New name"
          aria-invalid={renaming.refusal is not none}
          autocomplete="off"
          spellcheck="false"
          autofocus
          value={edit @typed}
          on.mount={element.select()}
        />
        <small>"Up to {naming.most_characters} characters"</small>
      </label>
      <p role="alert" class="danger">{renaming.refusal else ""}</p>
      <footer>
        <button type="button" on.click={session.stop_renaming()}>"Cancel"</button>
        <button class="primary">"Rename"</button>
      </footer>
    </form>
  </dialog.AlertDialog>
}
