// The first screen, which lists the rounds.
import ../../src/rounds
import ./layout { Shell }

view HomeScreen() at "/" in Shell {
  live rounds = await Server.rounds.list()

  <h1>"Rounds"</h1>
  if @rounds.is_empty() {
    <p class="empty">"No round is open. When a host opens one, it will appear here."</p>
  }
  <ul class="list">
    for round in @rounds { <li>{round.title}</li> }
  </ul>
}
