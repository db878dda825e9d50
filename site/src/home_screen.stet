// The first screen, which lists the rounds.
import icons { Icon }
import ../../src/account
import ../../src/rounds { ListedRound }
import ./headings { StageBadge, byline, full_title }
import ./layout { Shell }
import ./past_rounds { PastRounds }

view HomeScreen() at "/" in Shell {
  live rounds = await Server.rounds.list()
  live is_host = await Server.account.is_host()
  live open = @rounds.filter(round => round.heading.stage is :open)
  live drafts = @rounds.filter(round => round.heading.stage is :draft)
  live closed = @rounds.filter(round => round.heading.stage is :closed)

  <header>
    <hgroup>
      <h1>"Rounds"</h1>
      <p>"Point toward landmarks that you can't see, and find out how good your mental map is."</p>
    </hgroup>
    if @is_host {
      <a class="button primary" href="/new-round"><Icon name={icons.plus}/>"New round"</a>
    }
  </header>
  if @open.is_empty() {
    <p class="empty">
      "No round is open. "
      if @is_host {
        "Make one, and open it when your contestants are ready."
      } else {
        "When a host opens one, it will appear here."
      }
    </p>
  }
  <ul class="cards">
    for round in @open + @drafts key round.heading.id { <RoundCard round={round}/> }
  </ul>
  if not @closed.is_empty() {
    <section class="stack">
      <h2>"Past rounds"</h2>
      <PastRounds rounds={@closed}/>
    </section>
  }
}

view RoundCard(round: ListedRound) {
  live heading = round.heading

  <li>
    <a class="card" href="/rounds/{@heading.id}">
      <div class="row">
        <StageBadge stage={@heading.stage}/>
        if round.player_count > 0 {
          <span class="muted end">"{round.player_count} playing"</span>
        }
      </div>
      <h2>{full_title(@heading)}</h2>
      <p class="muted">{byline(@heading)}</p>
      <p class="next">{next_step(round)}<Icon name={icons.arrow_right}/></p>
    </a>
  </li>
}

fn next_step(round: ListedRound) -> Text {
  landmark_count = round.heading.landmarks.size
  if round.heading.stage is :draft {
    return if round.may_edit { "Check it and open it" } else { "Read it or delete it" }
  }

  if round.heading.is_mine { return "Watch people's progress" }
  if round.is_struck_out { return "You've been struck out" }
  if round.kept_out == :played_before {
    return "You can't answer, since you played in an earlier group"
  }

  if round.kept_out == :admin {
    return "You can't answer, since admins can read earlier groups' results"
  }

  if round.my_answer_count == 0 { return "Start pointing" }
  if round.my_answer_count == landmark_count { return "Finished. Look over your answers" }
  "Go on, with {round.my_answer_count} of {landmark_count} answered"
}
