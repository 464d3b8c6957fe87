// The first screen: what the page is for, and the sessions in this browser.
import icons { Icon }
import page
import router
import ../rules/comparison { compare }
import ../rules/history { Change }
import ../rules/names { named_observers }
import ../rules/pasts { Past }
import ../rules/sample
import ../rules/session { Session }
import ../state/library
import ./ladder { Ladder, Legend }
import ./session_form { Details, SessionForm }
import ./sharing { OpenFileButton }

pub view Home() {
  <main class="screen">
    <title>"Counseling Practice Coder"</title>
    <header class="brand"><img src="logo.svg" alt=""/>"Counseling Practice Coder"</header>
    <Introduction/>
    <Sessions/>
  </main>
}

view Introduction() {
  live example = sample.session()

  <section class="introduction">
    <h1>"Two people watched the same role play. " <em>"Did they hear the same thing?"</em></h1>
    <p>
      "Press a key for each of the trainee’s remarks. When a second observer has done the same, "
      "see where your records agree, and which moments to watch again together."
    </p>
    <div class="row">
      <a class="button primary" href="?session=sample&observer=3">"Try coding the sample"</a>
      <a class="button" href="?session=sample&view=compare">"See the sample compared"</a>
    </div>
  </section>
  <div class="panel">
    <Ladder
      comparison={compare(@example.observers[0], @example.observers[1], @example.tolerance)}
      length={@example.length()}
      on.pick={router.push("?session=sample&view=compare")}
    />
    <Legend/>
  </div>
}

view Sessions() {
  var draft: Session? = none

  fn begin_draft() {
    var session = Session { id: "", title: "", created: Clock.now() }
    for name in ["Supervisor", "Second observer"] {
      session.add_observer(name, Past(Change.random()))
    }

    @draft = session
  }

  fn create(details: Details) {
    var session = @draft.take() else return
    session.id = page.uuid()
    details.apply(edit session)
    library.save(session)
    router.push("?session={session.id}")
  }

  <section class="panel">
    <header>
      <h2>"Your sessions"</h2>
      <div class="row">
        <OpenFileButton/>
        <button on.click={begin_draft()}><Icon name={icons.plus}/>"New session"</button>
      </div>
    </header>
    if library.is_unavailable {
      <p class="alert warning" role="alert">
        "This browser’s storage couldn’t be read, so some sessions may be missing. Try reloading."
      </p>
    }
    if library.unreadable_count > 0 {
      <p class="alert warning" role="alert">
        "{library.unreadable_count.with_noun("saved session", "saved sessions")} couldn’t be read."
      </p>
    }
    <ul class="sessions">
      for session in library.sessions { <SessionCard session={session}/> }
    </ul>
    <p class="muted">
      <small>
        "Sessions are kept in this browser. Nothing is uploaded, and recordings aren’t stored."
      </small>
    </p>
    if @draft is some(draft) {
      <SessionForm
        key={draft.created.ms()}
        session={draft}
        heading="New session"
        accept="Create"
        on.save={create(value)}
        on.close={@draft = none}
      />
    }
  </section>
}

view SessionCard(session: Session) {
  <li>
    <a href="?session={session.id}">{session.title}</a>
    <small>
      {
        named_observers(session)
          .map(it => "{it.name}: {it.record.taps.size.with_noun("tap", "taps")}")
          .join(" · ")
      }
    </small>
  </li>
}
