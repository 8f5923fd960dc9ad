// The box in which pupils give a continent a name.
import browser
import widgets/dialog
import ../rules/typed_names
import ../session/renaming { Renaming }

pub view NameBox(open: Renaming) {
  var typed = open.continent.name

  // A press outside doesn't close it, so a stray finger on a class's whiteboard loses nothing.
  <dialog.AlertDialog class="name-box" aria-label="Rename a continent" on.close={renaming.stop()}>
    <form on.submit={renaming.submit(@typed)}>
      <label>
        "New name for {open.continent.name}"
        <input
          aria-label="New name"
          aria-invalid={open.refusal is not none}
          autocomplete="off"
          spellcheck="false"
          autofocus
          value={edit @typed}
          on.mount={element.select()}
        />
        <small>"Up to {typed_names.most_characters} characters"</small>
      </label>
      <p role="alert" class="danger">{open.refusal else ""}</p>
      <footer>
        <button type="button" on.click={renaming.stop()}>"Cancel"</button>
        <button class="primary">"Rename"</button>
      </footer>
    </form>
  </dialog.AlertDialog>
}
