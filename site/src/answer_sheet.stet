// Where a contestant answers an open round, one landmark at a time.
import calls
import editing { Draft }
import form_state
import icons { Icon }
import widgets/dialog
import ../../share/angles { Bearing }
import ../../src/answers
import ../../src/rounds { KeptOut, RoundView }
import ./compass { Compass, Marker, Spokes }
import ./players { PlayerList }

pub view AnswerSheet(round: RoundView) {
  live first_unanswered = round.my_guesses.find_where(guess => guess is none)
  live has_answers = round.my_guesses.any(guess => guess is not none)
  live shows_answers = round.kept_out is none or @has_answers

  // This is a var and not a formula, so that an answer from another device can't swap the landmark
  // under someone who is typing. It's none once there's nothing left to ask.
  var asking: Int? = @first_unanswered
  var typed: Bearing? = none
  live asked = if may_answer(round) { @asking } else { none }
  live spokes = List.filled_by(round.my_guesses.size, i => Spokes {
    number: i + 1,
    guess: if @asked == i { @typed } else { round.my_guesses[i] },
  })

  // Answers can be taken back on another device, after the last one was given here.
  task ask_again {
    restart on @asking, @first_unanswered

    if @asking is none { @asking = @first_unanswered }
  }

  // Stet holds the keys that are pressed during a save. When that ends, it enters them in the field
  // that has the focus, and if none has, it says that they weren't taken. So the next landmark's
  // field gets the focus only afterward.
  var is_moving_on = false

  task finish_moving_on {
    run while @is_moving_on

    await sleep(1ms)
    @is_moving_on = false
  }

  fn move_on(answered: Int) {
    if @asking != answered { return }
    @asking = next_unanswered(round.my_guesses, answered)
    @is_moving_on = true
  }

  <div class="beside-compass">
    <div class="stack">
      if round.is_struck_out {
        <div class="card stack" role="status" tabindex="-1" autofocus>
          <h2>"You've been struck out of this round"</h2>
          <p>
            "Your answers are kept, but you can't change them, and you won't be in the results. They count again if {round.heading.host_name} puts you back before the close."
          </p>
        </div>
      } else if round.kept_out is some(reason) {
        <KeptOutNotice reason={reason} has_answers={@has_answers}/>
      } else if @asking is some(position) {
        <Question
          key={position}
          round={round}
          position={position}
          typed={edit @typed}
          takes_focus={not @is_moving_on}
          on.saved={move_on(value)}
        />
      } else {
        <div class="card stack" role="status" tabindex="-1" autofocus>
          <h2>"That's every landmark"</h2>
          <p>
            "The results will appear here when {round.heading.host_name} closes the round. Until then you can change any answer."
          </p>
        </div>
      }
      if @shows_answers { <AnswerList round={round} asking={edit @asking}/> }
    </div>
    if @shows_answers {
      <figure>
        <Compass landmarks={@spokes} label="Your answers" highlighted={@asked.map(it => it + 1)}/>
        <figcaption>"Only you can see your answers until the round is closed."</figcaption>
      </figure>
    }
  </div>
  <section class="stack others">
    <PlayerList round={round}/>
  </section>
}

fn may_answer(round: RoundView) -> Bool { not round.is_struck_out and round.kept_out is none }

view KeptOutNotice(reason: KeptOut, has_answers: Bool) {
  <div class="card stack" role="status" tabindex="-1" autofocus>
    <h2>"You can't answer in this group"</h2>
    <p>
      match reason {
        :played_before => "You played in an earlier group, which had the same true bearings."
        :admin => "Admins can read earlier groups' results, which have the same true bearings."
      }
      if has_answers {
        " The answers that you gave before still count, but you can't change them or take them back."
      }
    </p>
  </div>
}

// Goes on from `answered`, and then back to any that were skipped.
fn next_unanswered(guesses: [Bearing?], answered: Int) -> Int? {
  for step in 1..guesses.size {
    position = (answered + step) % guesses.size
    if guesses[position] is none { return position }
  }

  none
}

// `typed` follows the field, so that the compass can draw an answer before it's saved.
view Question(
  round: RoundView,
  position: Int,
  edit typed: Bearing?,
  takes_focus: Bool,
  on.saved: Int,
) {
  live saved = round.my_guesses[position]
  var draft = Draft.of(@saved)

  task show_typing {
    restart on @draft

    @typed = @draft.value() else none
  }

  <form
    id="question"
    class="card question"
    edits={edit @draft}
    key={(round.heading.id, position)}
    on.submit={
      await Server.answers.save(round.heading.id, position, form)
      await on.saved(position)
    }
  >
    <hgroup>
      <p>"Landmark {position + 1} of {round.my_guesses.size}. Point toward"</p>
      <h2 id="landmark-asked">{round.heading.landmarks[position]}</h2>
    </hgroup>
    <div>
      <label>
        "Angle on the dial"
        <input
          value={edit @draft}
          inputmode="numeric"
          placeholder="0–359"
          autocomplete="off"
          aria-describedby="landmark-asked"
          required
          autofocus={takes_focus}
        />
      </label>
    </div>
    <button class="primary">"Save and go on"<Icon name={icons.arrow_right}/></button>
  </form>
}

view AnswerList(round: RoundView, edit asking: Int?) {
  live answered = round.my_guesses.count(guess => guess is not none)
  live decision = calls.deciding_on(round.my_guesses)

  action go_to(position: Int) {
    skip if running

    if @asking != position and form_state.is_dirty("question") {
      is_sure = await dialog.confirm(
        "This angle hasn't been saved",
        accept: "Go on without it",
        decline: "Stay",
      )

      if not is_sure { return }
    }

    @asking = position
  }

  action withdraw() {
    skip if running

    detail =
      "You won't be in the results, or get to see them, unless you answer again before the close."
    if await dialog.confirm(
      "Take back all your answers?",
      detail: detail,
      accept: "Take them back",
      is_destructive: true,
    ) {
      await Server.answers.withdraw(round.heading.id, @decision.seen)
      @asking = 0
    }
  }

  <hgroup>
    <h2>"Your answers"</h2>
    if @answered < round.my_guesses.size and may_answer(round) {
      <p>"{@answered} of {round.my_guesses.size} saved. You need them all to be ranked."</p>
    }
  </hgroup>
  <ul class="answers" aria-label="Your answers">
    for position, name in round.heading.landmarks key position {
      <li>
        <button
          class="plain"
          aria-current={if @asking == position and may_answer(round) { "step" }}
          disabled={not may_answer(round)}
          on.click={go_to(position)}
        >
          <Marker number={position + 1}/>
          <span class="name">{name}</span>
          if round.my_guesses[position] is some(guess) {
            <strong class="number">"{guess}°"</strong>
          } else {
            <span class="muted">"Not yet"</span>
          }
        </button>
      </li>
    }
  </ul>
  if @answered > 0 and may_answer(round) {
    <div><button class="link" on.click={withdraw()}>"Take back all my answers"</button></div>
  }
}
