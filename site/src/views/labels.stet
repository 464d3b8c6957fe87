// A label is always shown with its letter as well as its color.
import ../rules/taps { Code }

pub view Label(code: Code) {
  <span class="chip label-{code.name}" data-letter={code.letter}>{code.label}</span>
}

// The same for a place where an observer may not have tapped.
pub view LabelOrGap(code: Code?) {
  if code is some(tapped) { <Label code={tapped}/> } else { <span class="chip gap">"No tap"</span> }
}
