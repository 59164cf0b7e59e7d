// The frame that every form shares.
import widgets/dialog
import ../editor

pub view FormDialog(
  title: Str,
  has_changes: Bool,
  on.save,
  children: view(),
  other_buttons: view(),
  save_label: Str = "Save",
) {
  // Escape and a stray click are easy accidents, so they ask before losing what was typed.
  action dismiss() {
    skip if running

    if has_changes {
      is_sure = await dialog.confirm(
        "Discard your changes?",
        accept: "Discard",
        decline: "Keep editing",
        is_destructive: true,
      )
      if not is_sure { return }
    }

    editor.close()
  }

  <dialog.Dialog class="form-dialog" aria-label={title} on.close={dismiss()}>
    <form on.submit={on.save()}>
      <h2>{title}</h2>
      <div class="form-body">children()</div>
      <footer>
        other_buttons()
        <button type="button" on.click={editor.close()}>"Cancel"</button>
        <button class="primary">{save_label}</button>
      </footer>
    </form>
  </dialog.Dialog>
}
