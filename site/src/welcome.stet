// What a visitor sees: what the contest is, an example to try, and the sign-in form.
import icons { Icon }
import ../../share/angles { Bearing }
import ./sign_in { SignInForm }
import ./turntable { Turntable }

// Someone who knows the layout, but is turned about 50° to the right.
const example_truths: List<Bearing> = [15, 110, 195, 280]
const example_guesses: List<Bearing?> = [65, 168, 245, 324]
const example_turn = -50

pub view Welcome() {
  <div class="beside-compass welcome">
    <div class="stack">
      <hgroup>
        <h1><Icon name={icons.compass}/>"Point to the Landmark"</h1>
        <p>
          "From a room with no windows, point toward places that you know. Then find out whether you had the layout wrong, or were only turned around."
        </p>
      </hgroup>
      <SignInForm/>
      <p class="muted">"The compass shows someone who was turned around. Try “Best turn”."</p>
    </div>
    <Turntable truths={example_truths} guesses={example_guesses} best_turn={example_turn}/>
  </div>
}
