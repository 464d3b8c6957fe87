// The screen with the trainee's feedback sheet.
import icons { Icon }
import ../rules/comparison { choose_pair, compare }
import ../rules/names { named_observers }
import ../rules/session { Observer, Session }
import ../rules/sheet { Part, feedback_sheet }
import ./frame { Frame }

pub view Feedback(session: Session, first_id: Int?, second_id: Int?) {
  live pair = choose_pair(named_observers(session), first_id, second_id)

  <Frame session={session} section={:feedback(@pair.map(it => (it.0.id, it.1.id)))}>
    if @pair is some((first, second)) {
      waiting = [first, second].filter(observer => observer.record.taps.is_empty())
      if waiting.is_empty() {
        <Paper session={session} first={first} second={second}/>
      } else {
        <div class="empty">
          <h2>"Feedback needs taps from two observers"</h2>
          <p>"There are no taps from {waiting.map(it => it.name).join(" or ")} yet."</p>
          for observer in waiting {
            <a class="button primary" href="?session={session.id}&observer={observer.id}">
              "Code as {observer.name}"
            </a>
          }
        </div>
      }
    } else {
      <div class="empty">
        <h2>"Feedback needs taps from two observers"</h2>
        <p>"This session has {session.observers.size.with_noun("observer", "observers")}."</p>
        <a class="button primary" href="?session={session.id}">"Add an observer"</a>
      </div>
    }
  </Frame>
}

view Paper(session: Session, first: Observer, second: Observer) {
  live sheet = feedback_sheet(session, compare(first, second, session.tolerance))

  fn download() {
    name = "{session.title} feedback.txt"
    Files.download(Files.from_bytes(name, "text/plain", @sheet.plain_text()))
  }

  <div class="row controls">
    <button on.click={Window.print()}><Icon name={icons.printer}/>"Print"</button>
    <button on.click={download()}><Icon name={icons.download}/>"Download as text"</button>
  </div>
  <article class="sheet">
    if @sheet.draft is some(draft) { <p class="draft">{draft}</p> }
    <hgroup>
      <h2>{@sheet.title}</h2>
      <p>{@sheet.byline}</p>
    </hgroup>
    for part in @sheet.parts { <Section part={part}/> }
  </article>
}

view Section(part: Part) {
  <section class="topic-{part.topic.name}">
    <h3>{part.heading}</h3>
    for i, sentence in part.sentences key i { <p>{sentence}</p> }
    if not part.lines.is_empty() {
      <ul>
        for i, line in part.lines key i {
          <li><b>{line.lead}</b>" "<span>{line.text}</span></li>
        }
      </ul>
    }
  </section>
}
