// Shows whatever there is to watch: the sample's role play, or just a clock.
import ../rules/sample
import ../rules/session { Session }
import ../rules/wording { clock }
import ../state/player
import ./role_play { RolePlay }

pub view Stage(session: Session) {
  if session.id == sample.id { <RolePlay/> } else { <Stopwatch/> }
}

view Stopwatch() {
  <div class="stopwatch">
    <b aria-hidden="true">{clock(player.position)}</b>
    <p>"Cue your recording to this time, and press Play on both together."</p>
  </div>
}
