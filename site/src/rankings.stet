// The two rankings of a closed round or of a whole series, side by side.
import fields
import locale
import extra/data_table
import ../../share/scoring { Score }
import ../../src/ranking { Standing }
import ../../src/results { Results }
import ./wording { VerdictBadge, name_with_you, sideways }

// The group that someone in an overall ranking played in.
pub data Group { round_id: Text, number: Int }
pub Group is fields.Fields

// `place` and `error` are those of the ranking that the row is in.
pub data RankRow {
  id: Text,
  name: Text,
  is_me: Bool,
  group: Group?,
  place: Int,
  error: Int,
  score: Score,
}

pub RankRow is fields.Fields

type Ranking = as_pointed | after_turning

fn has_groups(rows: [RankRow]) -> Bool { rows.any(row => row.group is not none) }

fn rows_of(results: Results, groups: Map<Text, Group>, ranking: Ranking) -> List<RankRow> {
  rows = results.entries.filter_map(entry => {
    Standing { score, place, turned_place } = try entry.standing
    row = RankRow {
      id: entry.id,
      name: entry.name,
      is_me: entry.is_me,
      group: groups.get(entry.id),
      place,
      error: score.error,
      score,
    }

    match ranking {
      :as_pointed => some(row)
      :after_turning => some(RankRow { ..row, place: turned_place, error: score.turned_error })
    }
  })

  rows.sorted_by(row => row.place)
}

// `groups` is by person, and is only for an overall ranking.
pub view Rankings(results: Results, groups: Map<Text, Group> = Map()) {
  live as_pointed = rows_of(results, groups, :as_pointed)
  live after_turning = rows_of(results, groups, :after_turning)
  live unranked = results.entries.filter(entry => entry.standing is none).map(entry => {
    groups.get(entry.id).map(it => "{entry.name} (Group {it.number})") else entry.name
  })

  <dl class="stats winners">
    <Winners rows={@as_pointed} label="Best as pointed"/>
    <Winners rows={@after_turning} label="Best after turning"/>
  </dl>
  <div class="rankings">
    <AsPointed rows={@as_pointed}/>
    <AfterTurning rows={@after_turning} landmark_count={results.truths.size}/>
  </div>
  if not @unranked.is_empty() {
    <p class="muted">"Not ranked, because they didn't finish: {locale.list(@unranked)}."</p>
  }
}

view Winners(rows: List<RankRow>, label: Str) {
  live winners = rows.filter(row => row.place == 1)

  if @winners.first() is some(winner) {
    <div>
      <dt>{label}</dt>
      <dd>{locale.list(@winners.map(row => row.name))}</dd>
      <dd>"{winner.error}° of error in all"</dd>
    </div>
  }
}

// A ranking that fits on the table's smallest page needs no buttons for paging.
const smallest_page = 10

const nobody_finished = "Nobody answered every landmark."

view AsPointed(rows: List<RankRow>) {
  live columns = [
    data_table.column("place", "Place", sortable: false),
    data_table.column("name", "Name", sortable: false, cell_class: "wrap"),
    data_table.column(
      "group",
      "Group",
      hidden: not has_groups(rows),
      numeric: true,
      has_data: false,
    ),
    data_table.column("error", "Error", sortable: false),
    data_table.column("cause", "Where it comes from", has_data: false),
  ]

  live table = data_table.table(rows, row => row.id, @columns)
  live worst = max(rows.map(row => row.error).max() else 0, 1)

  <div class="stack">
    <hgroup><h2>"As pointed"</h2><p>"Each person's errors, added up."</p></hgroup>
    <data_table.Table
      table={@table}
      label="As pointed"
      empty={nobody_finished}
      cards={false}
      class="compact"
    >
      view cell(row, field) {
        if field == "cause" {
          <CauseBar score={row.score} scale={@worst}/>
        } else {
          <SharedCell row={row} field={field}/>
        }
      }
    </data_table.Table>
    if rows.size > smallest_page {
      <data_table.Footer table={@table} label="Pages of the first ranking"/>
    }
    <p class="legend muted">
      <span><i class="layout"></i>"Having the layout wrong"</span>
      <span><i class="turn"></i>"Being turned around"</span>
    </p>
  </div>
}

view AfterTurning(rows: List<RankRow>, landmark_count: Size) {
  live columns = [
    data_table.column("place", "Place", sortable: false),
    data_table.column("name", "Name", sortable: false, cell_class: "wrap"),
    data_table.column(
      "group",
      "Group",
      hidden: not has_groups(rows),
      numeric: true,
      has_data: false,
    ),
    data_table.column("error", "Error", sortable: false),
    data_table.column("turn", "Best turn", has_data: false),
    data_table.column("verdict", "Verdict", has_data: false),
  ]

  live table = data_table.table(rows, row => row.id, @columns)

  <div class="stack">
    <hgroup>
      <h2>"After turning"</h2>
      <p>"What's left once each person's answers are turned to fit best."</p>
    </hgroup>
    <data_table.Table
      table={@table}
      label="After turning"
      empty={nobody_finished}
      cards={false}
      class="compact"
    >
      view cell(row, field) {
        match field {
          "turn" => "{sideways(row.score.turn)}"
          "verdict" => <VerdictBadge verdict={row.score.verdict(landmark_count)}/>
          else => <SharedCell row={row} field={field}/>
        }
      }
    </data_table.Table>
    if rows.size > smallest_page {
      <data_table.Footer table={@table} label="Pages of the second ranking"/>
    }
  </div>
}

view SharedCell(row: RankRow, field: Str) {
  match field {
    "place" => <span class="place" class.first={row.place == 1}>"{row.place}"</span>
    "error" => <strong>"{row.error}°"</strong>
    "group" => if row.group is some(group) { "{group.number}" }
    else => if row.group is some(group) {
      <a href="/rounds/{group.round_id}?tab=spokes&person={row.id}" class.me={row.is_me}>
        {name_with_you(row.name, row.is_me)}
      </a>
    } else {
      <a href="?tab=spokes&person={row.id}" class.me={row.is_me}>
        {name_with_you(row.name, row.is_me)}
      </a>
    }
  }
}

// The bar for an error of `scale` fills its cell.
view CauseBar(score: Score, scale: Int) {
  live from_turn = score.error - score.turned_error
  live description = "{score.turned_error}° from the layout, {@from_turn}° from being turned around"

  <div class="bar" role="img" tabindex="0" aria-label={@description} data-tip={@description}>
    <i class="layout" style.width="{100 * score.turned_error / scale}%"></i>
    <i class="turn" style.width="{100 * @from_turn / scale}%"></i>
  </div>
}
