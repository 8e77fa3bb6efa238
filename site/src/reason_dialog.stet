import widgets/dialog
import ../../src/drafts { Reason }

// Asks why, before something is declined or retired. The children say what will happen.
pub view ReasonDialog(title: Str, accept: Str, on.accept: Reason, on.close, children: view()) {
  fn send(reason: Reason) {
    await on.accept(reason)
    await on.close()
  }

  <dialog.Dialog aria-label={title} on.close={on.close()}>
    <form data-never-store="" on.submit={await send(form)}>
      <h2>{title}</h2>
      <p class="muted">children()</p>
      <div><label>"Reason (optional)" <textarea name="reason" rows="3"></textarea></label></div>
      <footer>
        <button type="button" on.click={on.close()}>"Cancel"</button>
        <button class="primary">{accept}</button>
      </footer>
    </form>
  </dialog.Dialog>
}
