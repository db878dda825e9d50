// The table of closed rounds, with how the user did in each.
import fields
import locale
import extra/data_table
import ../../share/scoring { Verdict }
import ../../src/rounds { ListedRound }
import ./averages { mean }
import ./headings { full_title }
import ./wording { VerdictBadge, degrees_or_dash }

// The misses are averages, so that rounds of different sizes can be compared.
pub data PastRound {
  id: Text,
  title: Text,
  host: Text,
  closed: Moment,
  players: Int,
  miss: Int?,
  turned_miss: Int?,
  verdict: Verdict?,
}

pub PastRound is fields.Fields

fn PastRound.new(round: ListedRound) -> PastRound {
  (heading, score) = (round.heading, round.my_score)
  landmark_count = heading.landmarks.size
  PastRound {
    id: heading.id,
    title: full_title(heading),
    host: heading.host_name,
    closed: heading.since,
    players: round.player_count,
    miss: score.map(it => mean(it.error, landmark_count)),
    turned_miss: score.map(it => mean(it.turned_error, landmark_count)),
    verdict: score.map(it => it.verdict(landmark_count)),
  }
}

pub view PastRounds(rounds: List<ListedRound>) {
  live has_played = rounds.any(round => round.my_score is not none)
  live columns = [
    data_table.column("title", "Round", cell_class: "wrap"),
    data_table.column("host", "Host"),
    data_table.column("closed", "Closed"),
    data_table.column("players", "Contestants"),
    data_table.column("miss", "Your average miss", hidden: not @has_played),
    data_table.column("turned_miss", "After turning", hidden: not @has_played),
    data_table.column("verdict", "Verdict", hidden: not @has_played, searchable: false),
  ]

  live rows = rounds.map(round => PastRound(round))
  live table = data_table.table(@rows, row => row.id, @columns, default_sort: "-closed")
  live is_long = rounds.size > 10

  if @is_long {
    <data_table.Search table={@table} label="Search past rounds"/>
  }
  <data_table.Table table={@table} label="Past rounds">
    view cell(row, field) {
      match field {
        "title" => <a class="row-link" href="/rounds/{row.id}">{row.title}</a>
        "closed" => "{locale.moment_date(row.closed)}"
        "miss" => "{degrees_or_dash(row.miss)}"
        "turned_miss" => "{degrees_or_dash(row.turned_miss)}"
        "verdict" => if row.verdict is some(verdict) {
          <VerdictBadge verdict={verdict}/>
        } else {
          "–"
        }
        else => "{@table.cell_text(row, field)}"
      }
    }
  </data_table.Table>
  if @is_long { <data_table.Footer table={@table}/> }
}
