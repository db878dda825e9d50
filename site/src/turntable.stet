// A compass on which one person's guesses can be turned together, to see what each angle would
// score.
import ../../share/angles { Bearing, Turn, turned }
import ../../share/scoring
import ./compass { Compass, Spokes }
import ./wording { sideways }

const swing_steps = 30

// There's no `best_turn`, and nothing to turn, for someone who didn't finish.
pub view Turntable(
  truths: List<Bearing>,
  guesses: List<Bearing?>,
  best_turn: Turn?,
  highlighted: Int? = none,
) {
  var turn: Turn = 0
  live spokes = List.filled_by(truths.size, i => Spokes {
    number: i + 1,
    truth: truths[i],
    guess: guesses[i].map(guess => turned(guess, @turn)),
  })

  action swing_to(target: Turn) {
    restart if running

    start = @turn
    if not Window.matches_media("(prefers-reduced-motion: reduce)") {
      for step in 1..swing_steps {
        @turn = start + (target - start) * step / swing_steps
        await sleep(16ms)
      }
    }

    @turn = target
  }

  <figure class="stack">
    <Compass
      landmarks={@spokes}
      label="Guesses beside the true bearings"
      highlighted={highlighted}
    />
    <figcaption class="legend">
      <span><i class="true"></i>"True"</span>
      <span><i class="pointed"></i>"Pointed"</span>
      <span><i class="error"></i>"Error"</span>
    </figcaption>
    if best_turn is some(best) and scoring.paired(guesses, truths) is some(pointings) {
      <div class="controls">
        <div class="segmented" role="group" aria-label="Turn">
          <button aria-pressed={@turn == 0} on.click={swing_to(0)}>"As pointed"</button>
          <button aria-pressed={@turn == best} on.click={swing_to(best)}>"Best turn"</button>
        </div>
        <output aria-busy={swing_to.running}>
          if @turn == 0 { "Not turned: " } else { "Turned {sideways(@turn)}: " }
          <strong>"{scoring.total_error(pointings, @turn)}° of error"</strong>
        </output>
        <input
          type="range"
          aria-label="Try another turn"
          aria-valuetext={sideways(@turn)}
          min="-179"
          max="180"
          value={edit @turn}
          on.input={swing_to.stop()}
        />
      </div>
    }
  </figure>
}
