// The first screen, which lists the rounds.
import icons { Icon }
import ../../src/account
import ../../src/rounds
import ./layout { Shell }

view HomeScreen() at "/" in Shell {
  live rounds = await Server.rounds.list()
  live is_host = await Server.account.is_host()

  <header>
    <h1>"Rounds"</h1>
    if @is_host {
      <a class="button primary" href="/new-round"><Icon name={icons.plus}/>"New round"</a>
    }
  </header>
  if @rounds.is_empty() {
    <p class="empty">"No round is open. When a host opens one, it will appear here."</p>
  }
  <ul class="list">
    for round in @rounds { <li><a href="/rounds/{round.id}">{round.title}</a></li> }
  </ul>
}
