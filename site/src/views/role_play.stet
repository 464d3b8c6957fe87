// Acts out the sample's script, as two figures in a room with their words beneath them.
import ../rules/script { Speaker }
import ../rules/taps { Millis }
import ../state/player

pub view RolePlay() {
  live talking = if player.is_playing { script.speaker_at(player.position) } else { none }

  <div class="role-play">
    <svg viewBox="0 0 720 210" role="img" aria-label="A trainee and a client, in facing armchairs">
      <Room/>
      <g class="trainee" transform="translate(170 0)">
        <Figure speaker={:trainee} is_talking={@talking == :trainee}/>
      </g>
      <g class="client" transform="translate(550 0) scale(-1 1)">
        <Figure speaker={:client} is_talking={@talking == :client}/>
      </g>
    </svg>
    <div class="captions">
      <Caption speaker={:trainee} at={player.position}/>
      <Caption speaker={:client} at={player.position}/>
    </div>
  </div>
}

// Each speaker's last line stays up while the other answers, so there's time to read it.
view Caption(speaker: Speaker, at: Millis) {
  live line = script.latest_line(speaker, at)
  live is_latest = script.lines.last_where(other => other.from <= at)?.speaker == speaker

  <div class="caption {speaker.name}" class.latest={@is_latest}>
    <small>{speaker.label}</small>
    if @line is some(line) {
      (said, unsaid) = line.said_by(at)
      <p>
        <span class="said">{said}</span> " " <span class="unsaid" aria-hidden="true">{unsaid}</span>
      </p>
    } else {
      <p>"…"</p>
    }
  </div>
}

view Room() {
  <rect class="floor" y="186" width="720" height="24"/>
  <ellipse class="rug" cx="360" cy="199" rx="270" ry="8"/>
  <rect class="sky" x="300" y="20" width="120" height="84" rx="4"/>
  <circle cx="392" cy="44" r="10" fill="#f7d98b"/>
  <path d="M300 104 V88 Q330 66 360 86 T420 78 V104 Z" fill="#9dbf9e"/>
  <path class="frame" d="M300 20 H420 V104 H300 Z M360 20 V104 M292 105 H428"/>
  <path class="wood" d="M326 154 H394 M338 154 L332 196 M382 154 L388 196"/>
  <path d="M350 138 l3 -11 l8 4 l3 7 Z" fill="#fff"/>
  <rect x="342" y="137" width="30" height="14" rx="2" fill="#7fa6c9"/>
  <path class="wood" d="M52 194 V62 M38 195 H66"/>
  <path d="M36 30 H68 L78 64 H26 Z" fill="#f3cf86"/>
  <path
    d="M668 166 Q640 140 644 104 Q668 124 668 166 Q664 116 676 84 Q688 122 668 166 Q680 130 702 120 Q698 152 668 166"
    fill="#5c9270"
  />
  <path d="M651 164 H685 L680 196 H656 Z" fill="#c07a52"/>
}

// A seated figure that faces right.
view Figure(speaker: Speaker, is_talking: Bool) {
  <g class.talking={is_talking}>
    <path class="wood" d="M-34 172 l-4 24 M40 172 l4 24"/>
    <rect class="chair" x="-56" y="76" width="34" height="98" rx="16"/>
    <rect class="chair" x="-52" y="148" width="104" height="28" rx="12"/>
    <path class="legs" d="M-4 142 H52 L60 186"/>
    <path class="shoe" d="M56 193 H76"/>
    <path class="torso" d="M-4 132 L0 96"/>
    <g class="head">
      if speaker == :client { <circle class="hair" cx="-17" cy="38" r="10"/> }
      <circle class="skin" cx="5" cy="54" r="21"/>
      <path class="hair" d="M-14 66 Q-26 36 2 31 Q22 29 26 45 Q10 41 0 48 Q-2 60 -14 66"/>
      <circle class="feature" cx="16" cy="53" r="2"/>
      <ellipse class="feature mouth" cx="17" cy="65" rx="4" ry="3"/>
    </g>
    <g class="arm">
      <path class="sleeve" d="M2 96 L14 124 L40 124"/>
      <circle class="skin" cx="47" cy="123" r="6.5"/>
    </g>
    <path class="voice" d="M38 56 q4 7 0 14 M46 51 q7 12 0 24"/>
  </g>
}
