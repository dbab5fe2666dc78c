// The piece that's being written. Every edit goes through here, and is passed on to the player.
import storage
import extra/undo
import ./forecast
import ./phrases { Phrase }
import ./pieces { Buoy, CrowdLimit, Flag, Piece }
import ./player
import ./presets { Preset }

live saved = storage.slot("piece", Preset.harbor.piece(), on.outside_change: follow_other_tab())

// The piece as of the latest step, which is still at hand once another tab has saved over it.
var kept: Piece = @saved.value

// During a drag, the piece as it would be if that ended now. A whole drag is one step to undo.
var draft: Piece? = none
var history = undo.History<Piece>.new()
var chosen_flag = Flag.a

// A piece that's being opened, while the person decides whether it may replace their own.
pub data Offer { title: Text, piece: Piece }

pub var offer: Offer? = none

pub live piece: Piece = @draft else @kept
pub live chosen_index = @piece.index_of(@chosen_flag) else 0
pub live chosen: Buoy = @piece.buoys[@chosen_index]
pub live can_undo = @history.can_undo()
pub live can_redo = @history.can_redo()

pub fn choose(flag: Flag) {
  commit()
  @chosen_flag = flag
}

// Shows and plays a change, which lasts only if `commit` follows.
pub fn preview(make_change: fn(edit Piece)) {
  var next = @piece
  make_change(edit next)
  if next == @piece { return }
  @draft = next
  pass_on()
}

// Follows every change to the piece. If the chosen buoy has gone, the choice passes to the first.
fn pass_on() {
  @chosen_flag = @chosen.flag
  player.follow(@piece)
}

pub fn commit() {
  next = @draft.take() else return
  if step_to(next) { @saved.set(@kept) }
}

// Adds a step to undo, or returns false if the piece is as it was.
fn step_to(next: Piece) -> ignorable Bool {
  if next == @kept { return false }
  @history.record(@kept)
  @kept = next
  true
}

// Notes that are still being typed are a draft, and mustn't be lost with the tab.
task commit_on_leaving {
  loop {
    await Window.wait_for(["pagehide"])
    commit()
  }
}

pub fn cancel() {
  if @draft.take() is not none { pass_on() }
}

// Makes a change as a step of its own.
pub fn change(make_change: fn(edit Piece)) {
  commit()
  preview(make_change)
  commit()
}

// Only one piece is saved, so this asks first if that's the person's own.
pub fn open(other: Piece, title: Str) {
  is_own = Preset.all.all(preset => preset.piece() != @piece)
  if is_own and other != @piece {
    @offer = Offer { title, piece: other }
  } else {
    replace_with(other)
  }
}

pub fn accept_offer() {
  if @offer.take() is some(it) { replace_with(it.piece) }
}

pub fn decline_offer() { @offer = none }

fn replace_with(other: Piece) {
  player.rewind()
  change(it => it = other)
  forecast.catch_up()
  choose(other.buoys[0].flag)
}

pub fn preview_limit(flag: Flag, limit: CrowdLimit) {
  index = @piece.index_of(flag) else return
  preview(it => it.buoys[index].limit = limit)
}

pub fn preview_phrase(flag: Flag, phrase: Phrase) {
  index = @piece.index_of(flag) else return
  preview(it => it.buoys[index].phrase = phrase)
}

pub fn step_back() {
  commit()
  if @history.undo(edit @kept) { save_and_play() }
}

pub fn step_forward() {
  commit()
  if @history.redo(edit @kept) { save_and_play() }
}

fn save_and_play() {
  @saved.set(@kept)
  pass_on()
}

// Another tab's edit is a step here too. So Undo takes back just the latest edit, wherever it was
// made, and either tab can get back what the other has replaced.
fn follow_other_tab() {
  if @draft.take() is some(unfinished) { step_to(unfinished) }
  step_to(@saved.value)
  pass_on()
}
