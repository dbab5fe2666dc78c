// The buttons that act on the piece as a whole.
import icons { Icon }
import widgets/menus
import ./presets { Preset }
import ./sharing { ShareButtons }
import ./studio

pub view Toolbar() {
  <div class="row">
    <button
      class="ghost icon"
      aria-label="Undo"
      data-tip="Undo"
      disabled={not studio.can_undo}
      on.click={studio.step_back()}
    >
      <Icon name={icons.undo_2}/>
    </button>
    <button
      class="ghost icon"
      aria-label="Redo"
      data-tip="Redo"
      disabled={not studio.can_redo}
      on.click={studio.step_forward()}
    >
      <Icon name={icons.redo_2}/>
    </button>
    <PresetMenu/>
    <ShareButtons/>
  </div>
}

view PresetMenu() {
  <menus.Menu>
    view label() { <Icon name={icons.map}/> "Pieces" }
    for preset in Preset.all {
      <menus.MenuItem on.click={studio.open(preset.piece(), preset.title)}>
        <span><b>{preset.title}</b><br/><small class="muted">{preset.mood}</small></span>
      </menus.MenuItem>
    }
  </menus.Menu>
}
