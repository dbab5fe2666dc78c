import browser
import widgets/shortcuts
import widgets/toasts
import widgets/tooltips
import ./chart { Chart }
import ./conditions { Conditions }
import ./course { Course }
import ./editor { Editor }
import ./harmony { HarshPairings }
import ./offer { OfferDialog }
import ./player
import ./roster { Roster }
import ./speaker { Loudspeaker, Speaker }
import ./studio
import ./toolbar { Toolbar }
import ./transport { Transport }

with Speaker = Loudspeaker {}

type Command = undo | redo | play

const commands: List<shortcuts.Command<Command>> = [
  shortcuts.Command { id: Command.undo, label: "Undo", keys: "mod+z" },
  shortcuts.Command { id: Command.redo, label: "Redo", keys: "mod+shift+z" },
  shortcuts.Command { id: Command.play, label: "Play or pause", keys: "p" },
]

var keys = shortcuts.Listener()

fn press(event: KeyEvent) {
  command = @keys.press(event, commands) else return
  match command {
    :undo => studio.step_back()
    :redo => studio.step_forward()
    :play => if not event.repeat { player.toggle() }
  }
}

// A press can shorten the editor. If that took away any of the page that's in view, the browser
// would scroll, and move what was pressed out from under the pointer.
var least_height = 0.0

task keep_what_is_in_view {
  var size = Window.size()
  loop {
    await Window.wait_for(["scroll", "resize"])

    // The room that was kept is no use at another size, so the page is first laid out without it.
    // By the next frame, the chart has heard of the new size too.
    while Window.size() != size {
      size = Window.size()
      @least_height = 0.0
      _ = await Window.next_frame()
      await next_draw()
    }

    foot = window.scroll_y + window.inner_height

    // A phone can bounce past the end, which mustn't lengthen the page.
    @least_height = min(foot, F64(document.document_element.scroll_height))
  }
}

view Page() {
  <div class="page dark" style.min-height="{@least_height}px" on.keydown={press(event)}>
    <header class="masthead">
      <hgroup>
        <h1>"A Regatta of Phrases"</h1>
        <p>"Twelve boats play their way round your phrases, each at its own pace."</p>
      </hgroup>
      <Toolbar/>
    </header>
    <main>
      <section class="panel stage" aria-label="The race">
        <Transport/>
        <Chart/>
        <footer class="row">
          <span class="muted">
            "Click a buoy to write its phrase. Drag it up or down to limit how many boats play there."
          </span>
          <HarshPairings/>
        </footer>
      </section>
      <Editor buoy={studio.chosen} key={studio.chosen.flag}/>
      <div class="lists stack">
        <Course/>
        <Roster/>
      </div>
      <Conditions/>
    </main>
    <OfferDialog/>
    <toasts.ToastList/>
    <tooltips.Tooltips/>
  </div>
}
