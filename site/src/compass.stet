// The compass drawing. A true bearing is a solid spoke to the rim. A guess is a shorter, dashed
// one, and an arc joins the two.
import ../../share/angles { Bearing }
import ./geometry { arc_path, point_at, spread_apart }

// What's drawn for one landmark. Its number gives its label and its color.
pub data Spokes { key number: Int, truth: Bearing? = none, guess: Bearing? = none }

const rim = 160.0
const face = 138.0
const innermost_guess = 52.0
const outermost_guess = 122.0

// If a number is `highlighted`, the other landmarks fade.
pub view Compass(landmarks: List<Spokes>, label: Str, highlighted: Int? = none) {
  live truths = landmarks.filter_map(it => it.truth.map(bearing => (it.number, bearing)))
  live label_angles = spread_apart(@truths.map(it => it.1), 8.0)

  <svg class="compass" viewBox="-198 -198 396 396" role="img" aria-label={label}>
    <Dial/>
    for i, truth in @truths key truth.0 {
      (number, bearing) = truth
      <g
        class="truth"
        data-number={number}
        style.--hue={hue_of(number)}
        class.faded={is_faded(number, highlighted)}
      >
        <TrueSpoke number={number} bearing={bearing} label_angle={@label_angles[i]}/>
      </g>
    }
    for i, spokes in landmarks {
      Spokes { number, truth, guess } = spokes
      bearing = guess else continue
      <g
        class="guess"
        data-number={number}
        style.--hue={hue_of(number)}
        class.faded={is_faded(number, highlighted)}
      >
        <GuessSpoke
          number={number}
          bearing={bearing}
          truth={truth}
          length={guess_length(i, landmarks.size)}
        />
      </g>
    }
    <circle class="hub" r="4"/>
  </svg>
}

fn is_faded(number: Int, highlighted: Int?) -> Bool { highlighted is some(it) and it != number }

// Steps of the golden angle keep neighboring numbers far apart in color.
fn hue_of(number: Int) -> Int { (number * 137 + 115) % 360 }

// Each landmark's guess has a length of its own, so that no two arcs lie on top of each other.
fn guess_length(index: Int, count: Int) -> F64 {
  step = (outermost_guess - innermost_guess) / F64(max(count - 1, 3))
  (outermost_guess - step * F64(index)).round()
}

view Dial() {
  <circle class="bezel" r={rim}/>
  <circle class="face" r={face}/>
  for degrees in 0..360 by 5 {
    if degrees % 30 == 0 {
      at = point_at(F64(degrees), (rim + face) / 2.0)
      <text class="degrees" class.cardinal={degrees % 90 == 0} x={at.x} y={at.y}>
        {dial_label(degrees)}
      </text>
    } else {
      inner = if degrees % 10 == 0 { rim - 8.0 } else { rim - 4.0 }
      <line class="tick" y1={-rim} y2={-inner} transform="rotate({degrees})"/>
    }
  }
  <path class="crosshair" d="M {-face} 0 H {face} M 0 {-face} V {face}"/>
}

fn dial_label(degrees: Int) -> Text {
  if degrees % 90 == 0 { ["N", "E", "S", "W"][degrees / 90] } else { "{degrees}" }
}

view TrueSpoke(number: Int, bearing: Bearing, label_angle: F64) {
  edge = point_at(F64(bearing), rim)
  label = point_at(label_angle, rim + 22.0)

  <line class="spoke" y2={-face} transform="rotate({bearing})"/>
  <line class="leader" x1={edge.x} y1={edge.y} x2={label.x} y2={label.y}/>
  <circle cx={label.x} cy={label.y} r="11.5"/>
  <text x={label.x} y={label.y}>"{number}"</text>
}

view GuessSpoke(number: Int, bearing: Bearing, truth: Bearing?, length: F64) {
  tip = point_at(F64(bearing), length)

  if truth is some(true_bearing) {
    <path class="miss" d={arc_path(bearing, true_bearing, length)}/>
  }
  <line class="spoke" y2={-length} transform="rotate({bearing})"/>
  <circle cx={tip.x} cy={tip.y} r="9.5"/>
  <text x={tip.x} y={tip.y}>"{number}"</text>
}

// A small dial for one landmark, with everyone's guesses.
pub view CrowdDial(number: Int, truth: Bearing, guesses: List<Bearing>, label: Str) {
  <svg
    class="crowd"
    viewBox="-80 -80 160 160"
    role="img"
    aria-label={label}
    style.--hue={hue_of(number)}
  >
    <circle class="bezel" r="78"/>
    <circle class="face" r="62"/>
    for degrees in 0..360 by 90 {
      at = point_at(F64(degrees), 70.0)
      <text class="degrees" x={at.x} y={at.y}>{dial_label(degrees)}</text>
    }
    for i, guess in guesses key i {
      <g class="vote" transform="rotate({guess})"><line y2="-50"/><circle cy="-50" r="3"/></g>
    }
    <line class="spoke" y2="-61" transform="rotate({truth})"/>
    <circle class="hub" r="3.5"/>
  </svg>
}

// A landmark's number, in the color of its spokes.
pub view Marker(number: Int) {
  <span class="marker" style.--hue={hue_of(number)}>"{number}"</span>
}
