// Sending a piece as a link or a file, and opening a link that was sent.
import browser
import icons { Icon }
import router
import widgets/toasts
import ./links
import ./midi
import ./studio

pub view ShareButtons() {
  <button on.click={await copy_link()}><Icon name={icons.link}/>"Copy link"</button>
  <button on.click={save_midi()}><Icon name={icons.download}/>"Save MIDI"</button>
}

fn save_midi() {
  Files.download(File([midi.write(studio.piece)], "regatta.mid", type: "audio/midi"))
}

fn copy_link() {
  link = "{window.origin}/#{links.write(studio.piece)}"
  if await Clipboard.write(link) {
    toasts.show("Copied a link to this piece.", kind: :success)
  } else {
    toasts.show("This browser wouldn't copy it. The link is {link}", kind: :warning, duration: 0s)
  }
}

task open_link {
  restart on router.fragment()

  if router.fragment().is_empty() { return }
  match links.parse(router.fragment()) {
    some(piece) => studio.open(piece, "the shared piece")
    none => toasts.show("That link isn't a whole piece. It may have been cut short.", kind: :error)
  }

  // Otherwise a reload would open the link again, over any edits since.
  router.replace("/")
}
