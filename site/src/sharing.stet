// Sending a piece as a link or a file, and opening a link that was sent.
import browser
import icons { Icon }
import router
import widgets/dialog
import widgets/toasts
import ./links
import ./midi
import ./pieces { Piece }
import ./presets { Preset }
import ./studio

pub view ShareButtons() {
  <button on.click={await copy_link()}><Icon name={icons.link}/>"Copy link"</button>
  <button on.click={save_midi()}><Icon name={icons.download}/>"Save MIDI"</button>
}

fn save_midi() {
  Files.download(File([midi.write(studio.piece)], "regatta.mid", type: "audio/midi"))
}

fn copy_link() {
  link = "{window.origin}/#{links.write(studio.piece)}"
  if await Clipboard.write(link) {
    toasts.show("Copied a link to this piece.", kind: :success)
  } else {
    toasts.show("This browser wouldn't copy it. The link is {link}", kind: :warning, duration: 0s)
  }
}

// A piece from a link, while the person decides whether it may replace their own.
var offered: Piece? = none

task open_link {
  restart on router.fragment()

  if router.fragment().is_empty() { return }
  match links.parse(router.fragment()) {
    some(piece) if would_lose_work(piece) => @offered = piece
    some(piece) => studio.open(piece)
    none => toasts.show("That link isn't a whole piece. It may have been cut short.", kind: :error)
  }

  // Otherwise a reload would open the link again, over any edits since.
  router.replace("/")
}

fn would_lose_work(piece: Piece) -> Bool {
  piece != studio.piece and Preset.all.all(preset => preset.piece() != studio.piece)
}

fn accept_offer() {
  if @offered.take() is some(piece) { studio.open(piece) }
}

pub view Offer() {
  if @offered is none { return }
  <dialog.AlertDialog
    class="confirm"
    aria-label="Open the shared piece?"
    on.close={@offered = none}
  >
    <h2>"Open the shared piece?"</h2>
    <p>"It replaces your own. Undo brings yours back, until you leave this page."</p>
    <div class="confirm-buttons">
      <button type="button" on.click={@offered = none}>"Keep mine"</button>
      <button type="button" class="primary" on.click={accept_offer()}>"Open it"</button>
    </div>
  </dialog.AlertDialog>
}
