// A board with no question, which names whatever is built on it and ranks the twenty against it.
import widgets/dialog
import ../building/bench { Bench, Command }
import ../chemistry/acids { Acid }
import ../chemistry/comparison { compare, compare_with_all }
import ../chemistry/identity { identify }
import ./board { Board, Guidance }
import ./contrast { Contrast }
import ./ranking { Ranking }
import ./toolbar { Toolbar }

var bench = Bench.empty()

pub fn run(command: Command) { @bench.run(command) }

pub view Sandbox() {
  var compared: Acid? = none
  live structure = @bench.structure()

  <div class="with-aside">
    <section class="workbench panel">
      <hgroup class="prompt" aria-live="polite">
        <p>"Build anything. So far it's"</p>
        <h2>{identify(@structure)?.label else "None of the twenty"}</h2>
      </hgroup>
      <Board bench={@bench} label="Your side chain" on.command={run(value)}/>
      <Guidance bench={@bench}/>
      <Toolbar bench={@bench} on.command={run(value)}/>
    </section>
    <aside class="panel">
      <h2>"Compared with all twenty"</h2>
      <Ranking
        comparisons={compare_with_all(@structure)}
        chosen={@compared}
        on.choose={@compared = value}
      />
    </aside>
    if @compared is some(acid) {
      <dialog.Dialog
        class="closer-look"
        aria-label="Yours beside {acid.name}"
        on.close={@compared = none}
      >
        <Contrast sketch={@bench.sketch()} caption="Yours" comparison={compare(@structure, acid)}/>
        <footer><button on.click={@compared = none}>"Close"</button></footer>
      </dialog.Dialog>
    }
  </div>
}
