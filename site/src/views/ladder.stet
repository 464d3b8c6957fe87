// Draws two records along one timeline, with a rung between each pair of matched taps.
import ../rules/agreement { verdict }
import ../rules/comparison { Comparison }
import ../rules/habits { question_runs }
import ../rules/highlights { span_of_run }
import ../rules/lineup { Row }
import ../rules/taps { Code, Millis, Tap }
import ../rules/wording { clock }
import ./labels { Label }

const first_lane = 36
const second_lane = 116

// At this scale, taps that are four seconds apart don't overlap.
const pixels_a_second = 6

// An overview fits any recording to the page's width, with marks that are too small for letters.
// on.pick gives the position of the row that was clicked.
pub view Ladder(comparison: Comparison, length: Millis, is_overview: Bool = false, on.pick: Int) {
  live shown = max(length, 10_000)
  live width = if is_overview { 0 } else { @shown / 1000 * pixels_a_second }
  live step = tick_step(if is_overview { @shown / 7 } else { 15_000 })

  <div class="ladder" class.overview={is_overview}>
    <div class="names">
      <b>{comparison.first.name}</b>
      <b>{comparison.second.name}</b>
    </div>
    <div class="scroller" tabindex="0" role="group" aria-label="Timeline">
      <div class="track" style.min-width="{@width}px">
        <svg height="176" role="img" aria-label="Both observers’ taps, joined where they match">
          for tick in 0..=@shown / @step {
            x = across(tick * @step, @shown)
            <line class="tick" x1="{x}%" x2="{x}%" y1="8" y2="150"/>
            <text class="time" x="{x}%" y="168">{clock(tick * @step)}</text>
          }
          <Lane taps={comparison.first.record.taps} y={first_lane} length={@shown}/>
          <Lane taps={comparison.second.record.taps} y={second_lane} length={@shown}/>
          for i, row in comparison.rows key i {
            <Rung row={row} length={@shown} on.click={on.pick(i)}/>
          }
        </svg>
      </div>
    </div>
  </div>
}

// How far along the timeline a time is, in percent.
fn across(at: Int, length: Int) -> Text { (100.0 * F64(at) / F64(length)).to_fixed(3) }

// The shortest round interval that's at least this long.
fn tick_step(least: Int) -> Int {
  round_seconds = [15, 30, 60, 120, 300, 600, 900, 1800, 3600]
  1000 * (round_seconds.first_where(seconds => seconds * 1000 >= least) else 14_400)
}

view Lane(taps: [Tap], y: Int, length: Int) {
  <line class="lane" x1="0" x2="100%" y1={y} y2={y}/>
  for run in question_runs(taps) key run.start {
    span = span_of_run(taps, run)
    <line
      class="run"
      x1="{across(span.from, length)}%"
      x2="{across(span.to, length)}%"
      y1={y}
      y2={y}
    />
  }
}

view Rung(row: Row, length: Int, on.click) {
  (from, to) = row.times()
  middle = across((from + to) / 2, length)

  // The table of every tap does the same for the keyboard.
  <g class="rung" role="presentation" data-verdict={verdict(row)} on.click={on.click()}>
    <title>"{clock(from)}: {verdict(row).label}. Click to watch."</title>
    <line class="target" x1="{middle}%" x2="{middle}%" y1={first_lane} y2={second_lane}/>
    match row {
      :matched(first, second) => {
        <Link top={first.at} bottom={second.at} length={length}/>
        <Mark tap={first} y={first_lane} length={length}/>
        <Mark tap={second} y={second_lane} length={length}/>
      }
      :only_first(tap) => <LoneMark
        tap={tap}
        y={first_lane}
        missing_y={second_lane}
        length={length}
      />
      :only_second(tap) => <LoneMark
        tap={tap}
        y={second_lane}
        missing_y={first_lane}
        length={length}
      />
    }
  </g>
}

view Link(top: Millis, bottom: Millis, length: Int) {
  <line
    class="link"
    x1="{across(top, length)}%"
    y1={first_lane}
    x2="{across(bottom, length)}%"
    y2={second_lane}
  />
}

// An unmatched tap reaches toward the other lane, and ends in an empty ring.
view LoneMark(tap: Tap, y: Int, missing_y: Int, length: Int) {
  x = across(tap.at, length)
  end = (y + missing_y) / 2 + (missing_y - y) / 8

  <line class="link" x1="{x}%" x2="{x}%" y1={y} y2={end}/>
  <circle class="missing" cx="{x}%" cy={end} r="5"/>
  <Mark tap={tap} y={y} length={length}/>
}

view Mark(tap: Tap, y: Int, length: Int) {
  x = across(tap.at, length)

  <circle class="mark label-{tap.code.name}" cx="{x}%" cy={y} r="12"/>
  <text class="letter" x="{x}%" y={y}>{tap.code.letter}</text>
}

pub view Legend() {
  <ul class="legend" aria-label="Legend">
    for code in Code.all { <li><Label code={code}/></li> }
    <li><i class="key same"></i>"Same label"</li>
    <li><i class="key different"></i>"Different labels"</li>
    <li><i class="key lone"></i>"Unmatched"</li>
    <li><i class="key band"></i>"Run of questions"</li>
  </ul>
}
