// The twenty amino acids, in order of how near they are to what was built.
import ../chemistry/acids { Acid }
import ../chemistry/comparison { Comparison }
import ./presses { is_second_tap }

// Each row is a button, which puts that amino acid beside what was built.
pub view Ranking(comparisons: List<Comparison>, chosen: Acid?, on.choose: Acid) {
  <ol class="ranking">
    for comparison in comparisons {
      <li>
        <button
          class="plain"
          class.exact={comparison.closeness == :same}
          class.near={comparison.closeness is :slip(_)}
          aria-pressed={chosen == comparison.acid}
          style.--share="{comparison.percent_shared()}%"
          on.click={if not is_second_tap(event) { on.choose(comparison.acid) }}
        >
          <b>{comparison.acid.letter}</b>
          <span class="name">{comparison.acid.label}</span>
          <span class="note">{note(comparison)}</span>
        </button>
      </li>
    }
  </ol>
}

fn note(comparison: Comparison) -> Text {
  match comparison.closeness {
    :same => "exact"
    :slip(slip) => if slip.is_in_bonds() { "bonds differ" } else { "1 atom off" }
    :apart => "{comparison.shared.size} of {comparison.larger_size} atoms"
  }
}
