// The question that's asked before another piece replaces a person's own.
import widgets/dialog
import ./studio

pub view OfferDialog() {
  offer = studio.offer else return

  <dialog.AlertDialog
    class="confirm"
    aria-label="Open {offer.title}?"
    on.close={studio.decline_offer()}
  >
    <h2>"Open {offer.title}?"</h2>
    <p>"It replaces your own. Undo brings yours back, until you leave this page."</p>
    <div class="confirm-buttons">
      <button type="button" on.click={studio.decline_offer()}>"Keep mine"</button>
      <button type="button" class="primary" on.click={studio.accept_offer()}>"Open it"</button>
    </div>
  </dialog.AlertDialog>
}
