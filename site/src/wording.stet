// How names, angles, places and verdicts are put into words.
import ../../share/angles { Turn }
import ../../share/scoring { Verdict }

pub fn name_with_you(name: Str, is_me: Bool) -> Text {
  if is_me { "{name} (you)" } else { name }
}

pub fn ordinal(place: Int) -> Text {
  suffix = match (place % 100, place % 10) {
    (11..=13, _) => "th"
    (_, 1) => "st"
    (_, 2) => "nd"
    (_, 3) => "rd"
    else => "th"
  }

  "{place}{suffix}"
}

pub fn degrees_or_dash(angle: Int?) -> Text { angle.map(it => "{it}°") else "–" }

// Left and right are as someone standing on the dial would turn, so right is clockwise.
pub fn sideways(turn: Turn) -> Text {
  match turn {
    0 | 180 => "{turn}°"
    else => "{turn.abs()}° {if turn > 0 { "right" } else { "left" }}"
  }
}

pub table verdict_title(verdict: Verdict) -> Str {
  :well_oriented       => "Well oriented"
  :turned_around       => "Turned around"
  :layout_mixed_up     => "Layout mixed up"
  :turned_and_mixed_up => "Turned and mixed up"
}

table verdict_tone(verdict: Verdict) -> Literal {
  :well_oriented       => "success"
  :turned_around       => "primary"
  :layout_mixed_up     => "warning"
  :turned_and_mixed_up => "danger"
}

pub view VerdictBadge(verdict: Verdict) {
  <span class="badge {verdict_tone(verdict)}">{verdict_title(verdict)}</span>
}

expect [1, 2, 3, 4, 11, 12, 13, 21, 112].map(ordinal)
  == ["1st", "2nd", "3rd", "4th", "11th", "12th", "13th", "21st", "112th"]

expect [0, 1, -179, 180].map(turn => sideways(turn)) == ["0°", "1° right", "179° left", "180°"]
