// The moments that are worth watching again together, and the notes that were made on any others.
import icons { Icon }
import ../rules/agreed { Item, Review, review }
import ../rules/comparison { Comparison }
import ../rules/highlights { highlights }
import ../rules/notes { note_on }
import ../rules/sample
import ../rules/session { Session }
import ../rules/wording { clock }
import ./evidence { Testimony }
import ./replay { Playlist, Scene, scene_of }
import ./settling { Standing }

const short_list = 8

pub view HighlightsPanel(session: Session, comparison: Comparison, on.watch: Playlist) {
  var shows_all = false

  live scenes = highlights(comparison.rows).map(scene_of)
  live decisions = session.decisions
  live reviewed = review(comparison, @decisions)
  live shown = if @shows_all { @scenes.size } else { min(@scenes.size, short_list) }
  live talked_over = @scenes.count(scene => note_on(session, scene.span).is_talked_over)

  // A note's moment may no longer be listed, as after a change of tolerance.
  live noted = session.notes
    .filter(note => not note.text.is_blank() and not @scenes.any(scene => scene.span == note.span))
    .map(note => Scene { span: note.span, title: "A moment with a note" })

  <section class="panel highlights">
    <header>
      <hgroup>
        <h2>"Worth watching again"</h2>
        <p class="muted">
          if @scenes.is_empty() {
            "There are no disagreements, unmatched taps or runs of questions."
          } else {
            "{@scenes.size.with_noun("moment", "moments")}, the most telling first. {@talked_over} talked over."
          }
        </p>
        <Progress reviewed={@reviewed}/>
      </hgroup>
      if not @scenes.is_empty() {
        <button
          class="primary"
          on.click={on.watch(Playlist {
            scenes: @scenes,
            current: first_to_discuss(session, @scenes),
          })}
        >
          <Icon name={icons.play}/>"Watch together"
        </button>
      }
    </header>
    <SceneList
      session={session}
      comparison={comparison}
      items={@reviewed.items}
      scenes={@scenes}
      shown={@shown}
      on.watch={on.watch(value)}
    />
    if @shown < @scenes.size {
      <button on.click={@shows_all = true}>"Show all {@scenes.size}"</button>
    }
    if not @noted.is_empty() {
      <h3>"Other notes"</h3>
      <SceneList
        session={session}
        comparison={comparison}
        items={@reviewed.items}
        scenes={@noted}
        shown={@noted.size}
        on.watch={on.watch(value)}
      />
    }
  </section>
}

view Progress(reviewed: Review) {
  live total = reviewed.disagreements()

  if @total == 0 and reviewed.set_aside == 0 { return }

  <p class="progress">
    "{reviewed.settled().with_commas()} of {@total.with_noun("disagreement", "disagreements")} settled."
    if reviewed.set_aside > 0 {
      " {reviewed.set_aside.with_noun("decision is", "decisions are")} set aside, since the taps or their matching have changed."
    }
  </p>
}

fn first_to_discuss(session: Session, scenes: [Scene]) -> Int {
  scenes.find_where(scene => not note_on(session, scene.span).is_talked_over) else 0
}

view SceneList(
  session: Session,
  comparison: Comparison,
  items: List<Item>,
  scenes: List<Scene>,
  shown: Int,
  on.watch: Playlist,
) {
  <ol>
    for i, scene in scenes[..shown] key i {
      note = note_on(session, scene.span)
      time = clock(scene.span.from)
      <li class.talked-over={note.is_talked_over}>
        <button
          aria-label="Watch {time}, {scene.title}"
          on.click={on.watch(Playlist { scenes, current: i })}
        >
          <Icon name={if note.is_talked_over { icons.check } else { icons.play }}/>
          {time}
        </button>
        <div>
          <h3>{scene.title}</h3>
          if scene.evidence is some(:row(_))
              and sample.quote(session, scene.span.from) is some(quote) {
            <q>{quote}</q>
          }
          if scene.evidence is some(evidence) {
            <Testimony comparison={comparison} evidence={evidence}/>
          }
          if scene.position is some(position) { <Standing item={items[position]}/> }
          if not note.text.is_blank() { <p class="written">{note.text}</p> }
        </div>
      </li>
    }
  </ol>
}
