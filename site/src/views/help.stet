// How to build, and what counts as right.
import widgets/dialog
import ./keys { KeyList }

pub view Help(on.close) {
  <dialog.Dialog class="help" aria-label="How it works" on.close={on.close()}>
    <header>
      <h2>"How it works"</h2>
      <button on.click={on.close()}>"Close"</button>
    </header>
    <div class="columns">
      <section>
        <p>
          "Every amino acid has the same backbone. What sets it apart is the side chain that grows from the alpha carbon, Cα."
        </p>
        <h3>"Building"</h3>
        <ul>
          <li>"Each new atom joins the glowing one. Pick any atom to branch from there."</li>
          <li>"Pick a bond to double it."</li>
          <li>"To close a ring, drag from one atom to another, or press Ring."</li>
          <li>"Drag from an atom into the open to grow a carbon that way."</li>
          <li>"Hint gives a clue, then half of the atoms, then three quarters."</li>
          <li>"Enter checks your answer, and then goes on to the next."</li>
        </ul>
        <h3>"What counts"</h3>
        <ul>
          <li>"Atoms and bonds count, double bonds too. The layout doesn't."</li>
          <li>"Leave out hydrogens and charges."</li>
          <li>"Any equivalent way to draw a ring's double bonds is right."</li>
          <li>"A hint isn't a miss, but only answers with no help make one known."</li>
        </ul>
        <h3>"Name it"</h3>
        <ul>
          <li>"Press the side chain's name, or type its letter. Enter goes on."</li>
          <li>"Get one right first time in two runs in a row, and it's known on sight."</li>
        </ul>
      </section>
      <section><h3>"Keys"</h3><KeyList/></section>
    </div>
  </dialog.Dialog>
}
