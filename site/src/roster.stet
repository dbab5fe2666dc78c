// Each boat by name, with what it's doing.
import ./boats { Boat, crowd }
import ./fleet { Crew }
import ./flotilla { Sailboat }
import ./player
import ./races { Race }

fn doing(race: Race, boat: Boat) -> Text {
  letter = race.piece.buoy_at(boat.mark).flag.letter
  match boat.activity {
    :moored(_) => "Moored"
    :sailing(_) => "Sailing to {letter}"
    :resting if race.is_held(boat.mark) => "Resting at {letter}, held by the lead"
    :resting => "Resting at {letter}, about to sail"
    :waiting(_) if race.has_played_enough(boat) => "Done at {letter}, about to rest"
    :waiting(_) => why_waiting(race, boat.mark)
    :playing(_) if race.is_held(boat.mark) => "Playing {letter}, held for the last boat"
    :playing(_) => "Playing {letter}, repetition {boat.repeats + 1}"
    :home => "Home"
  }
}

fn why_waiting(race: Race, mark: Size) -> Text {
  buoy = race.piece.buoy_at(mark)
  letter = buoy.flag.letter
  match race.quiet_for(mark) {
    some(alone) if alone == mark => "Early, and keeping quiet for {letter}"
    some(alone) => "At {letter}, keeping quiet for {race.piece.buoy_at(alone).flag.letter}"
    none if crowd(race.boats, mark) >= buoy.limit => "Waiting for room at {letter}"

    // An edit has just cleared the way.
    none => "Waiting for the next pulse at {letter}"
  }
}

fn summary(race: Race) -> Text {
  playing = race.boats.count(boat => boat.activity is :playing(_))
  lead = race.leading_mark() - race.last_mark()
  "{playing} playing, and the leader is {lead.with_noun("buoy", "buoys")} ahead."
}

pub view Roster() {
  <section class="panel stack" aria-label="The fleet">
    <header class="row">
      <h2>"The fleet"</h2>
      if player.race.pulse > 0 and not player.race.is_over() {
        <span class="summary muted">{summary(player.race)}</span>
      } else {
        <span class="muted">
          "A boat sails on sooner if it's impatient, crowded or behind, and lingers where there's room for company."
        </span>
      }
    </header>
    <ul class="roster">
      for i, crew in Crew.all key i {
        boat = player.race.boats[i]
        <li>
          <svg viewBox="-16 -20 33 33" aria-hidden="true"><Sailboat crew={crew} boat={boat}/></svg>
          <span><b>{crew.title}</b> <span class="muted">" {crew.instrument.name}"</span></span>
          <small class="muted">{doing(player.race, boat)}</small>
        </li>
      }
    </ul>
  </section>
}
