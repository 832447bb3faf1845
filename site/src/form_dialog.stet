// A dialog that holds a form, and the buttons that end the form.
import messages
import widgets/dialog

table Say | text: Literal? {
  cancel  | `Cancel`
}

Say is translated

pub view FormDialog(title: Str, on.close, children: view()) {
  <dialog.Dialog aria-label={title} class="stack" on.close={on.close()}>
    <h2>{title}</h2>
    children()
  </dialog.Dialog>
}

pub view FormButtons(submit: Str, on.cancel) {
  <footer>
    <button type="button" on.click={on.cancel()}>{say(:cancel)}</button>
    <button class="primary">{submit}</button>
  </footer>
}
