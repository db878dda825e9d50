// Who is playing in an open round, and how far each has got.
import avatar { Avatar }
import ../../src/rounds { Player }

pub view PlayerList(players: List<Player>, landmark_count: Int) {
  live finished = players.count(player => player.has_finished)

  <hgroup>
    <h2>"Contestants"</h2>
    if not players.is_empty() {
      <p role="status">"{@finished} of {players.size} finished"</p>
    }
  </hgroup>
  if players.is_empty() {
    <p class="empty">"Nobody has answered yet. People appear here as they begin."</p>
  }
  <ul class="list" aria-label="Contestants">
    for player in players {
      <li>
        <Avatar name={player.name}/>
        <div>{player.name}</div>
        if player.has_finished {
          <span class="badge success">"Finished"</span>
        } else {
          <progress aria-hidden="true" max={landmark_count} value={player.answered}></progress>
          <span class="muted number">"{player.answered} of {landmark_count}"</span>
        }
      </li>
    }
  </ul>
}
