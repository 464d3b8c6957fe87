// The screen on which two observers' records are compared.
import ../rules/comparison { Comparison, choose_pair, compare }
import ../rules/names { named_observers }
import ../rules/session { Observer, Session }
import ./agreement_panel { AgreementPanel }
import ./alignment { Alignment }
import ./balance_panel { BalancePanel }
import ./frame { Frame }
import ./highlights_panel { HighlightsPanel }
import ./ledger { Ledger }
import ./replay { Playlist, Replay, scene_of_row }
import ./runs_panel { RunsPanel }

pub view Comparing(session: Session, first_id: Int?, second_id: Int?) {
  live pair = choose_pair(named_observers(session), first_id, second_id)

  <Frame session={session} section={:compare(@pair.map(it => (it.0.id, it.1.id)))}>
    if @pair is some((first, second)) {
      <Report session={session} first={first} second={second}/>
    } else {
      <div class="empty">
        <h2>"It takes two observers to compare"</h2>
        <a class="button primary" href="?session={session.id}">"Add an observer"</a>
      </div>
    }
  </Frame>
}

// A playlist is kept with the comparison that it came from, since who is compared can change while
// it's open.
data Viewing { playlist: Playlist, comparison: Comparison }

view Report(session: Session, first: Observer, second: Observer) {
  var viewing: Viewing? = none

  live tolerance = session.tolerance
  live comparison = compare(first, second, @tolerance)

  fn watch(playlist: Playlist) { @viewing = Viewing { playlist, comparison: @comparison } }

  fn watch_row(position: Int) {
    scenes = List.filled_by(@comparison.rows.size, i => scene_of_row(@comparison.rows, i))
    watch(Playlist { scenes, current: position })
  }

  for observer in [first, second] if observer.record.taps.is_empty() {
    <p class="alert" role="status">
      <span>
        "There are no taps from {observer.name} yet, so nothing can match. "
        <a href="?session={session.id}&observer={observer.id}">"Code as {observer.name}"</a>
      </span>
    </p>
  }
  <Alignment session={session} comparison={@comparison} on.pick={watch_row(value)}/>
  <div class="sides">
    <div class="side">
      <HighlightsPanel session={session} comparison={@comparison} on.watch={watch(value)}/>
      <RunsPanel comparison={@comparison} on.watch={watch(value)}/>
    </div>
    <div class="side">
      <AgreementPanel comparison={@comparison}/>
      <BalancePanel comparison={@comparison}/>
    </div>
  </div>
  <Ledger title={session.title} comparison={@comparison} on.pick={watch_row(value)}/>
  if @viewing is some(viewing) {
    <Replay
      session={session}
      comparison={viewing.comparison}
      playlist={viewing.playlist}
      on.move={@viewing = Viewing {
        ..viewing,
        playlist: Playlist { ..viewing.playlist, current: value },
      }}
      on.close={@viewing = none}
    />
  }
}
