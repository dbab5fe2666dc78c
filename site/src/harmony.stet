// What the page says about phrases that could be heard together.
import icons { Icon }
import ./clashes
import ./pairings { Pairing }
import ./pitches { Pitch }
import ./studio

live all_pairings = pairings.find(studio.piece)
live all_harsh = @all_pairings.filter(it => it.friction.verdict() is :harsh)

// Two buoys have one mark, even if they're harsh both within a lap and across the start.
pub live harsh = @all_harsh.filter(it => {
  it == @all_harsh.first_where(other => other.first == it.first and other.second == it.second)
})

// Whether this pitch, in the chosen phrase, is to blame for a harsh pairing.
pub fn is_culprit(pitch: Pitch) -> Bool {
  @all_harsh.any(it => {
    if not it.has(studio.chosen_index) { return false }
    other = it.partner_of(studio.chosen_index)
    moved = pitch + it.shift_of(studio.chosen_index) - it.shift_of(other)
    studio.piece.buoys[other].phrase.notes().any(note => clashes.is_clash(moved, note.pitch))
  })
}

// Every harsh pairing on the course. Pressing one chooses each of its buoys in turn.
pub view HarshPairings() {
  <div class="harsh-pairings row">
    if @harsh.is_empty() {
      <span class="status success">"No harsh pairings"</span>
    } else {
      <span class="harsh">"Harsh together:"</span>
    }
    for it in @harsh key (it.first, it.second) {
      (first, second) = (studio.piece.buoys[it.first].flag, studio.piece.buoys[it.second].flag)
      <button
        class="small harsh"
        on.click={studio.choose(if studio.chosen.flag == first { second } else { first })}
      >
        <Icon name={icons.zap}/>
        "{first.letter} and {if first == second { "itself" } else { second.letter }}"
      </button>
    }
  </div>
}

// The phrases that could sound along with the chosen one.
pub view Neighbors() {
  live own = @all_pairings.filter(it => it.has(studio.chosen_index))

  <div>
    <h3>"Could be heard with"</h3>
    <ul class="neighbors">
      for it in @own key (it.first, it.second, it.shift) { <Neighbor pairing={it}/> }
    </ul>
    if @own.is_empty() { <p class="muted">"Nothing"</p> }
  </div>
}

view Neighbor(pairing: Pairing) {
  other = pairing.partner_of(studio.chosen_index)
  partner = studio.piece.buoys.get(other) else return
  place = if pairing.shift == 0 { "" } else { " across the start" }
  verdict = pairing.friction.verdict()

  <li>
    <b style.color={partner.flag.color}>
      if pairing.first == pairing.second { "Itself" } else { {partner.flag.letter} }
    </b>
    <span class={verdict.name}>" {verdict.name} "</span>
    if verdict is not :sweet {
      culprits = clashes.culprits(
        studio.chosen.phrase,
        partner.phrase,
        a_shift: pairing.shift_of(studio.chosen_index),
        b_shift: pairing.shift_of(other),
      )
      named = if culprits.size > 2 { "Several notes" } else { culprits.join(" and ") }
      <small class="muted">
        "{named}{place}, on up to {pairing.friction.percent()}% of the pulses with a note"
      </small>
    } else if pairing.shift != 0 {
      <small class="muted">"Across the start"</small>
    }
  </li>
}
