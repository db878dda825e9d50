// Where everyone pointed for each landmark, which shows which ones were hard to place.
import ../../share/angles { Bearing, error_between, turned }
import ../../src/results { Results }
import ./averages { mean }
import ./compass { CrowdDial, Marker }

pub view LandmarkResults(results: Results, landmarks: List<Text>) {
  var is_turned = false
  live crowds =
    List.filled_by(landmarks.size, position => guesses_for(results, position, @is_turned))
  live misses = List.filled_by(landmarks.size, position => {
    average_miss(@crowds[position], results.truths[position])
  })

  live least = @misses.filter_map(it => it).min()
  live most = @misses.filter_map(it => it).max()

  <div class="row">
    <div class="segmented" role="group" aria-label="Which guesses">
      <button aria-pressed={not @is_turned} on.click={@is_turned = false}>"As pointed"</button>
      <button aria-pressed={@is_turned} on.click={@is_turned = true}>"After turning"</button>
    </div>
    <p class="muted">
      "The solid spoke is the true bearing. Each thin one is a ranked contestant's guess."
    </p>
  </div>
  <ul class="crowds">
    for position, name in landmarks key position {
      (truth, guesses, miss) = (results.truths[position], @crowds[position], @misses[position])
      <li class="card">
        <h2><Marker number={position + 1}/>{name}</h2>
        <CrowdDial
          number={position + 1}
          truth={truth}
          guesses={guesses}
          label="Guesses for {name}"
        />
        <p>
          "At {truth}°"
          if miss is some(degrees) { ", missed by {degrees}° on average" }
        </p>
        if @least != @most {
          if @most == miss { <span class="badge warning">"Hardest"</span> }
          if @least == miss { <span class="badge success">"Easiest"</span> }
        }
      </li>
    }
  </ul>
}

// Only those who are ranked count, so that every landmark is judged by the same people.
fn guesses_for(results: Results, position: Int, is_turned: Bool) -> List<Bearing> {
  results.entries.filter_map(entry => {
    (standing, guess) = (try entry.standing, try entry.guesses[position])
    some(if is_turned { turned(guess, standing.score.turn) } else { guess })
  })
}

fn average_miss(guesses: [Bearing], truth: Bearing) -> Int? {
  if guesses.is_empty() { return none }
  mean(guesses.sum(guess => Int(error_between(guess, truth))), guesses.size)
}
