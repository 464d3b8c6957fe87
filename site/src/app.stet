import site
import ./rules/comparison { compare }
import ./rules/sample
import ./views/ladder { Ladder, Legend }

// The page works in any folder of any static host.
const config = site.Config { base: "./" }

view Page() {
  live session = sample.session()

  <main class="flow">
    <h1>"Counseling Practice Coder"</h1>
    <div class="panel">
      <Ladder
        comparison={compare(@session.observers[0], @session.observers[1], @session.tolerance)}
        length={@session.length()}
      />
      <Legend/>
    </div>
  </main>
}
