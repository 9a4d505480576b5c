// A dialog with a title and a button to close it. Its width is the `--dialog-width` of its class.
import widgets/dialog

pub view TitledDialog(title: Str, on.close, children: view(), ...dialog) {
  <dialog.Dialog class="titled" aria-label={title} on.close={on.close()} ...>
    <header>
      <h2>{title}</h2>
      <button on.click={on.close()}>"Close"</button>
    </header>
    children()
  </dialog.Dialog>
}
