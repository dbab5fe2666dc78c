// Every phrase in its order, and the means to add, remove and reorder them.
import icons { Icon }
import extra/sortable { Sortable }
import ./phrases { Phrase }
import ./pieces { Buoy, Flag, max_buoys, min_buoys }
import ./pitches { highest, lowest }
import ./studio

fn add_after_chosen() {
  index = studio.chosen_index + 1
  studio.change(it => _ = it.add_buoy(index))
  studio.choose(studio.piece.buoys[index].flag)
}

fn remove_chosen() {
  index = studio.chosen_index
  studio.change(it => it.remove_buoy(index))
  studio.choose(studio.piece.buoys[max(0, index - 1)].flag)
}

fn reorder(move: sortable.Move<Flag>) {
  var buoys = studio.piece.buoys
  move.apply(edit buoys, buoy => buoy.flag)
  studio.change(it => it.buoys = buoys)
}

pub view Course() {
  count = studio.piece.buoys.size

  <section class="panel stack" aria-label="The course">
    <header class="row">
      <h2>"The course"</h2>
      <span class="muted">"Drag the phrases into any order."</span>
      <button class="small end" disabled={count == max_buoys} on.click={add_after_chosen()}>
        <Icon name={icons.plus}/>
        "Add a buoy"
      </button>
      <button class="small ghost" disabled={count == min_buoys} on.click={remove_chosen()}>
        "Remove {studio.chosen.flag.letter}"
      </button>
    </header>
    <Sortable
      class="course"
      items={studio.piece.buoys}
      id={buoy => buoy.flag}
      name={buoy => "phrase {buoy.flag.letter}"}
      label="Phrases"
      flow={:across}
      on.move={reorder(value)}
    >
      view row(buoy) { <Card buoy={buoy}/> }
    </Sortable>
  </section>
}

view Card(buoy: Buoy) {
  <button
    class="plain phrase"
    aria-label="Edit phrase {buoy.flag.letter}"
    aria-pressed={studio.chosen.flag == buoy.flag}
    style.color={buoy.flag.color}
    on.click={studio.choose(buoy.flag)}
  >
    <b>{buoy.flag.letter}</b>
    <Contour phrase={buoy.phrase}/>
  </button>
}

view Contour(phrase: Phrase) {
  <svg
    viewBox="0 0 {phrase.length()} {highest - lowest + 3}"
    preserveAspectRatio="none"
    aria-hidden="true"
  >
    for note in phrase.notes() key note.start {
      <rect x={note.start} y={highest - note.pitch} width={F64(note.length) - 0.1} height="3"/>
    }
  </svg>
}
