// The pairs that the learner has confused, with what sets each apart.
import ../chemistry/comparison { compare }
import ../learning/pair { Pair }
import ../learning/schedule { Topic }
import ../session
import ./contrast { PairContrast }

pub view MixUps(on.practice: Topic) {
  live pairs = session.progress.confused_pairs()

  if @pairs.is_empty() {
    <div class="none panel">
      <h2>"No mix-ups yet"</h2>
      <p class="muted">
        "If you're asked for one amino acid and build or name another, the two will appear here. Here's a classic:"
      </p>
      <PairContrast pair={Pair(:leucine, :isoleucine)}/>
    </div>
  } else {
    <div class="mix-ups">
      for pair in @pairs key pair {
        <MixUp pair={pair} on.practice={on.practice(:two(pair))}/>
      }
    </div>
  }
}

view MixUp(pair: Pair, on.practice) {
  names = "{pair.first.label} and {pair.second.name}"
  confused = session.progress.times_confused(pair)
  misnamed = session.progress.sight.times_misnamed(pair)

  <article class="mix-up panel">
    <h2>{names}</h2>
    <PairContrast pair={pair}/>
    <footer>
      if session.progress.is_unsettled(pair) {
        <span class="badge warning">"Coming back"</span>
      } else if session.progress.mix_ups.has(pair) {
        <span class="badge success">"Told apart"</span>
      }
      if confused > 0 {
        <span class="times muted">{confused.with_noun("mix-up", "mix-ups")}</span>
      }
      if misnamed > 0 { <span class="times muted">"{misnamed} misnamed"</span> }
      <button class="small" aria-label="Practice {names}" on.click={on.practice()}>
        "Practice"
      </button>
    </footer>
  </article>
}
