// A board with no question, which names whatever is built on it.
import ../building/bench { Bench, Command }
import ../chemistry/identity { identify }
import ./board { Board, Guidance }
import ./toolbar { Toolbar }

var bench = Bench.empty()

pub fn run(command: Command) { @bench.run(command) }

pub view Sandbox() {
  <div class="with-aside">
    <section class="workbench panel">
      <hgroup class="prompt" aria-live="polite">
        <p>"Build anything. So far it's"</p>
        <h2>{identify(@bench.structure())?.label else "None of the twenty"}</h2>
      </hgroup>
      <Board bench={@bench} label="Your side chain" on.command={run(value)}/>
      <Guidance bench={@bench}/>
      <Toolbar bench={@bench} on.command={run(value)}/>
    </section>
  </div>
}
