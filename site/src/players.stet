// Who is playing in an open round, and how far each has got.
import avatar { Avatar }
import text_search
import ../../src/hosting
import ../../src/rounds { Player, RoundView }

// Someone who is struck out has no `player`.
data Row { key id: Text, name: Text, player: Player? = none }

pub view PlayerList(round: RoundView) {
  live players = round.players
  live finished = @players.count(player => player.has_finished)

  <hgroup>
    <h2>"Contestants"</h2>
    if not @players.is_empty() {
      <p role="status">"{@finished} of {@players.size} finished"</p>
    }
  </hgroup>
  if @players.is_empty() and round.struck_out.is_empty() {
    <p class="empty">"Nobody has answered yet. People appear here as they begin."</p>
  }
  <ul class="list" aria-label="Contestants">
    for row in rows(round) {
      <li>
        <Avatar name={row.name}/>
        <div class.struck={row.player is none}>{row.name}</div>
        <Progress player={row.player} landmark_count={round.heading.landmarks.size}/>
        if round.heading.is_mine { <StrikeButton round_id={round.heading.id} row={row}/> }
      </li>
    }
  </ul>
}

// A row stays where it is when it's struck out, so the next one doesn't slide under the pointer.
fn rows(round: RoundView) -> List<Row> {
  playing = round.players.map(it => Row { id: it.id, name: it.name, player: it })
  struck_out = round.struck_out.map(it => Row { id: it.id, name: it.name })
  (playing + struck_out).sorted_by(it => (text_search.fold(it.name), it.id[..]))
}

view Progress(player: Player?, landmark_count: Int) {
  match player {
    none => <span class="badge danger">"Struck out"</span>
    some(it) if it.has_finished => <span class="badge success">"Finished"</span>
    some(it) => {
      <progress aria-hidden="true" max={landmark_count} value={it.answered}></progress>
      <span class="muted number">"{it.answered} of {landmark_count}"</span>
    }
  }
}

view StrikeButton(round_id: Text, row: Row) {
  live is_playing = row.player is not none
  live label = if @is_playing { "Strike out" } else { "Put back" }

  <button
    class="small"
    aria-label="{@label} {row.name}"
    on.click={await Server.hosting.set_struck_out(round_id, row.id, @is_playing)}
  >
    {@label}
  </button>
}
