// The taps around the playhead, which drift to the left as the recording plays.
import ../rules/taps { Tap }
import ../state/player

const behind = 45_000
const ahead = 15_000

pub view Tape(taps: [Tap]) {
  live start = player.position - behind

  <svg class="tape" height="48" role="img" aria-label="Your taps around this point">
    <line class="lane" x1="0" x2="100%" y1="24" y2="24"/>
    <line class="playhead" x1="{across(behind)}%" x2="{across(behind)}%" y1="4" y2="44"/>
    for i, tap in taps key i {
      if not (0 <= tap.at - @start <= behind + ahead) { continue }
      x = across(tap.at - @start)
      <circle class="label-{tap.code.name}" cx="{x}%" cy="24" r="13"/>
      <text x="{x}%" y="24">{tap.code.letter}</text>
    }
  </svg>
}

fn across(offset: Int) -> Text { (100.0 * F64(offset) / F64(behind + ahead)).to_fixed(2) }
