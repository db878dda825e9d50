// One person's guesses beside the true bearings, and what they add up to.
import fields
import extra/data_table
import ../../share/angles { Bearing, Turn, turn_between, turned }
import ../../share/scoring { Verdict }
import ../../src/ranking { Standing }
import ../../src/results { Entry, Results }
import ./averages { mean }
import ./compass { Marker }
import ./turntable { Turntable }
import ./wording { degrees_or_dash, name_with_you, ordinal, sideways, verdict_title }

// `person` is the id of whoever is shown, or "" to leave that to this view.
pub view SpokesView(results: Results, landmarks: List<Text>, edit person: Text) {
  if entry_to_show(results.entries, @person) is some(entry) {
    <EntryView results={results} landmarks={landmarks} entry={entry} on.choose={@person = value}/>
  } else {
    <p class="empty">"Nobody played this round."</p>
  }
}

view EntryView(results: Results, landmarks: List<Text>, entry: Entry, on.choose: Text) {
  var highlighted: Int? = none

  <div class="beside-compass">
    <div class="stack">
      <label class="person">
        "Whose answers"
        <select value={entry.id} on.change={on.choose(value)}>
          for choice in results.entries {
            <option value={choice.id}>{name_with_you(choice.name, choice.is_me)}</option>
          }
        </select>
      </label>
      <div class="card stack diagnosis">
        if entry.standing is some(standing) {
          <Diagnosis standing={standing} landmark_count={landmarks.size}/>
        } else {
          <h2>"Not ranked"</h2>
          <p>"Not every landmark was answered before the round closed."</p>
        }
      </div>
    </div>
    <Turntable
      key={entry.id}
      truths={results.truths}
      guesses={entry.guesses}
      best_turn={entry.standing?.score.turn}
      highlighted={@highlighted}
    />
    <MissTable rows={miss_rows(entry, landmarks, results.truths)} highlighted={edit @highlighted}/>
  </div>
}

// People see their own answers first, and anyone who didn't play sees the winner's.
fn entry_to_show(entries: [Entry], chosen_id: Str) -> Entry? {
  entries.min_by(it => (it.id != chosen_id, not it.is_me, it.standing?.place != 1))
}

view Diagnosis(standing: Standing, landmark_count: Size) {
  live score = standing.score
  live verdict = @score.verdict(landmark_count)

  <h2>{verdict_title(@verdict)}</h2>
  <p>
    "The answers missed by {mean(@score.error, landmark_count)}° on average. "
    if @score.turn == 0 {
      "No turn improves on that. "
    } else {
      "Turned {sideways(@score.turn)}, they miss by {mean(@score.turned_error, landmark_count)}°. "
    }
    {explanation(@verdict)}
  </p>
  <dl class="stats">
    <div>
      <dt>"As pointed"</dt>
      <dd>{ordinal(standing.place)}</dd>
      <dd>"{@score.error}° in all"</dd>
    </div>
    <div>
      <dt>"After turning"</dt>
      <dd>{ordinal(standing.turned_place)}</dd>
      <dd>"{@score.turned_error}° in all"</dd>
    </div>
  </dl>
}

table explanation(verdict: Verdict) -> Str {
  :well_oriented       => "This is a good mental map, and it faces about the right way."
  :turned_around       => "This is a good mental map that's facing the wrong way."
  :layout_mixed_up     => "The trouble is mostly in where the landmarks lie relative to each other."
  :turned_and_mixed_up => "The map is facing the wrong way, and its landmarks are out of place too."
}

pub data MissRow {
  number: Int,
  name: Text,
  truth: Bearing,
  guess: Bearing?,
  miss: Turn?,
  turned_miss: Turn?,
}

pub MissRow is fields.Fields

fn miss_rows(entry: Entry, landmarks: [Text], truths: [Bearing]) -> List<MissRow> {
  List.filled_by(landmarks.size, i => {
    (truth, guess) = (truths[i], entry.guesses[i])
    var row = MissRow {
      number: i + 1,
      name: landmarks[i],
      truth,
      guess,
      miss: none,
      turned_miss: none,
    }

    if guess is some(bearing) {
      row.miss = turn_between(truth, bearing)
      row.turned_miss =
        entry.standing.map(it => turn_between(truth, turned(bearing, it.score.turn)))
    }

    row
  })
}

// Pointing at a row, or tabbing to it, picks out its spokes.
view MissTable(rows: List<MissRow>, edit highlighted: Int?) {
  live columns = [
    data_table.column("name", "Landmark", sortable: false, cell_class: "wrap"),
    data_table.column("truth", "True", sortable: false),
    data_table.column("guess", "Pointed", sortable: false),
    data_table.column("miss", "Off by", sortable: false),
    data_table.column("turned_miss", "After turning", sortable: false),
  ]

  live table = data_table.table(rows, row => "{row.number}", @columns)

  <data_table.Table table={@table} label="Each landmark" cards={false} class="compact">
    view row(index, row) {
      <data_table.TableRow
        table={@table}
        index={index}
        row={row}
        cell={MissCell}
        tabindex="0"
        on.focus={@highlighted = row.record.number}
        on.blur={@highlighted = none}
        on.pointerenter={@highlighted = row.record.number}
        on.pointerleave={@highlighted = none}
      />
    }
  </data_table.Table>
}

view MissCell(row: MissRow, field: Text) {
  match field {
    "name" => <span class="landmark"><Marker number={row.number}/>{row.name}</span>
    "truth" => "{row.truth}°"
    "guess" => "{degrees_or_dash(row.guess)}"
    "miss" => "{row.miss.map(it => sideways(it)) else "–"}"
    else => "{row.turned_miss.map(it => sideways(it)) else "–"}"
  }
}
