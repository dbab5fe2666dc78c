// What the page says about phrases that could be heard together.
import icons { Icon }
import ./clashes { Blame }
import ./pairings { Pairing }
import ./pitches { Pitch }
import ./studio

live all_pairings = pairings.find(studio.piece)

// Two buoys that the chart marks as harsh, by their places on the course. They have one discord
// even if they're a harsh pairing both within a lap and across the start.
pub data Discord { first: Size, second: Size }

pub fn Discord.has(self, index: Size) -> Bool { @first == index or @second == index }

pub live discords = discords_among(@all_pairings)

// The pairings of the same two buoys are next to each other.
fn discords_among(listed: [Pairing]) -> List<Discord> {
  var found = List<Discord>()
  for it in listed {
    discord = Discord { first: it.first, second: it.second }
    if it.is_harsh() and found.last() != discord { found.push(discord) }
  }

  found
}

// These two stay as they are through most edits, so the blame isn't worked out again.
live own_pairings = @all_pairings.filter(it => it.has(studio.chosen_index))
live tunes = studio.piece.buoys.map(buoy => buoy.phrase)

// One of the chosen buoy's pairings, and what's to blame there, for the words and for the grid.
data Meeting { pairing: Pairing, blame: Blame }

live meetings = @own_pairings.map(pairing => {
  Meeting { pairing, blame: pairing.blame_at(studio.chosen_index, @tunes) }
})

// Whether this pitch, in the chosen phrase, is to blame for a harsh pairing.
pub fn is_culprit(pitch: Pitch) -> Bool {
  @meetings.any(it => it.blame.pitches.has(pitch) and it.pairing.is_harsh())
}

// Every harsh pairing on the course. Pressing one chooses each of its buoys in turn.
pub view HarshPairings() {
  <div class="harsh-pairings row">
    if @discords.is_empty() {
      <span class="status success">"No harsh pairings"</span>
    } else {
      <span class="harsh">"Harsh together:"</span>
    }
    for it in @discords key (it.first, it.second) {
      (first, second) = (studio.piece.buoys[it.first].flag, studio.piece.buoys[it.second].flag)
      <button
        class="small harsh"
        on.click={studio.choose(if studio.chosen.flag == first { second } else { first })}
      >
        <Icon name={icons.zap}/>
        "{first.letter} and {if first == second { "itself" } else { second.letter }}"
      </button>
    }
  </div>
}

// The phrases that could sound along with the chosen one.
pub view Neighbors() {
  <div>
    <h3>"Could be heard with"</h3>
    <ul class="neighbors">
      for it in @meetings key (it.pairing.first, it.pairing.second, it.pairing.shift) {
        <Neighbor pairing={it.pairing} blame={it.blame}/>
      }
    </ul>
    if @meetings.is_empty() { <p class="muted">"Nothing"</p> }
  </div>
}

view Neighbor(pairing: Pairing, blame: Blame) {
  partner = studio.piece.buoys.get(pairing.partner_of(studio.chosen_index)) else return
  place = if pairing.shift == 0 { "" } else { " across the start" }
  verdict = pairing.friction.verdict()

  <li>
    <b style.color={partner.flag.color}>
      if pairing.first == pairing.second { "Itself" } else { {partner.flag.letter} }
    </b>
    <span class={verdict.name}>" {verdict.name} "</span>
    if verdict is not :sweet {
      named = if blame.pairs.size > 2 { "Several notes" } else { blame.pairs.join(" and ") }
      <small class="muted">
        "{named}{place}, on up to {pairing.friction.percent()}% of the pulses with a note"
      </small>
    } else if pairing.shift != 0 {
      <small class="muted">"Across the start"</small>
    }
  </li>
}
