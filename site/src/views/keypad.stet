import ../rules/habits { count_of }
import ../rules/taps { Code, Tap }

// `presses` counts the taps made on this visit, and `latest` is the last one's label. Its key
// lights up each time, so that a tap can be seen from the corner of the eye.
pub view Keypad(taps: [Tap], latest: Code?, presses: Int, on.press: Code) {
  <div class="keypad" role="group" aria-label="Keypad">
    for code in Code.all {
      <button
        class="plain label-{code.name}"
        aria-label={code.label}
        aria-keyshortcuts="{Int(code) + 1} {code.letter}"
        on.click={on.press(code)}
      >
        <span class="keys"><kbd>{Int(code) + 1}</kbd> "or" <kbd>{code.letter}</kbd></span>
        <span class="count">{count_of(taps, code)}</span>
        <b>{code.label}</b>
        <small>{code.meaning}</small>
        if latest == code { <span class="flash" key={presses}></span> }
      </button>
    }
  </div>
}
