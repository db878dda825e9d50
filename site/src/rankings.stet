// The two rankings of a closed round or of a whole series, side by side.
import fields
import locale
import extra/data_table
import ../../share/scoring { Score }
import ../../src/ranking { Standing }
import ../../src/results { Results }
import ./wording { VerdictBadge, name_with_you, sideways }

// The group that someone in an overall ranking played in.
pub data Group { round_id: Text, number: Int }
pub Group is fields.Fields

// `place` and `error` are those of the ranking that the row is in.
pub data RankRow {
  id: Text,
  name: Text,
  is_me: Bool,
  group: Group?,
  place: Int,
  error: Int,
  score: Score,
}

pub RankRow is fields.Fields

type Ranking = as_pointed | after_turning

fn rows_of(results: Results, groups: Map<Text, Group>, ranking: Ranking) -> List<RankRow> {
  rows = results.entries.filter_map(entry => {
    Standing { score, place, turned_place } = try entry.standing
    row = RankRow {
      id: entry.id,
      name: entry.name,
      is_me: entry.is_me,
      group: groups.get(entry.id),
      place,
      error: score.error,
      score,
    }

    match ranking {
      :as_pointed => some(row)
      :after_turning => some(RankRow { ..row, place: turned_place, error: score.turned_error })
    }
  })

  rows.sorted_by(row => row.place)
}

// `groups` is by person, and is only for an overall ranking.
pub view Rankings(results: Results, groups: Map<Text, Group> = Map()) {
  live as_pointed = rows_of(results, groups, :as_pointed)
  live after_turning = rows_of(results, groups, :after_turning)
  live unranked = results.entries.filter(entry => entry.standing is none).map(entry => {
    groups.get(entry.id).map(it => "{entry.name} (Group {it.number})") else entry.name
  })

  <dl class="stats winners">
    <Winners rows={@as_pointed} label="Best as pointed"/>
    <Winners rows={@after_turning} label="Best after turning"/>
  </dl>
  <div class="rankings">
    <AsPointed rows={@as_pointed} landmark_count={results.truths.size}/>
    <AfterTurning rows={@after_turning} landmark_count={results.truths.size}/>
  </div>
  if not @unranked.is_empty() {
    <p class="muted">"Not ranked, because they didn't finish: {locale.list(@unranked)}."</p>
  }
}

view Winners(rows: List<RankRow>, label: Str) {
  live winners = rows.filter(row => row.place == 1)

  if @winners.first() is some(winner) {
    <div>
      <dt>{label}</dt>
      <dd>{locale.list(@winners.map(row => row.name))}</dd>
      <dd>"{winner.error}° of error in all"</dd>
    </div>
  }
}

view AsPointed(rows: List<RankRow>, landmark_count: Size) {
  <div class="stack">
    <hgroup><h2>"As pointed"</h2><p>"Each person's errors, added up."</p></hgroup>
    <RankTable
      rows={rows}
      landmark_count={landmark_count}
      label="As pointed"
      pages_label="Pages of the first ranking"
      extra_columns={[("cause", "Where it comes from")]}
    />
    <p class="legend muted">
      <span><i class="layout"></i>"Having the layout wrong"</span>
      <span><i class="turn"></i>"Being turned around"</span>
    </p>
  </div>
}

view AfterTurning(rows: List<RankRow>, landmark_count: Size) {
  <div class="stack">
    <hgroup>
      <h2>"After turning"</h2>
      <p>"What's left once each person's answers are turned to fit best."</p>
    </hgroup>
    <RankTable
      rows={rows}
      landmark_count={landmark_count}
      label="After turning"
      pages_label="Pages of the second ranking"
      extra_columns={[("turn", "Best turn"), ("verdict", "Verdict")]}
    />
  </div>
}

// A ranking that fits on the table's smallest page needs no buttons for paging.
const smallest_page = 10

// The columns that both rankings have, and then `extra_columns`, each as its field and its label.
view RankTable(
  rows: List<RankRow>,
  landmark_count: Size,
  label: Str,
  pages_label: Str,
  extra_columns: List<(Text, Text)>,
) {
  live worst = max(rows.map(row => row.error).max() else 0, 1)
  live has_groups = rows.any(row => row.group is not none)
  live columns = [
    data_table.column("place", "Place", sortable: false),
    data_table.column("name", "Name", sortable: false, cell_class: "wrap"),
    data_table.column("group", "Group", hidden: not @has_groups, numeric: true, has_data: false),
    data_table.column("error", "Error", sortable: false),
  ] + extra_columns.map(((field, title)) => data_table.column(field, title, has_data: false))

  live table = data_table.table(rows, row => row.id, @columns)

  <data_table.Table
    table={@table}
    label={label}
    empty="Nobody answered every landmark."
    cards={false}
    class="compact"
  >
    view cell(row, field) {
      match field {
        "place" => <span class="place" class.first={row.place == 1}>"{row.place}"</span>
        "name" => <SpokesLink row={row}/>
        "group" => if row.group is some(group) { "{group.number}" }
        "error" => <strong>"{row.error}°"</strong>
        "cause" => <CauseBar score={row.score} scale={@worst}/>
        "turn" => "{sideways(row.score.turn)}"
        else => <VerdictBadge verdict={row.score.verdict(landmark_count)}/>
      }
    }
  </data_table.Table>
  if rows.size > smallest_page { <data_table.Footer table={@table} label={pages_label}/> }
}

// In an overall ranking, someone's spokes are in their own group's results.
view SpokesLink(row: RankRow) {
  live address: Href = match row.group {
    some(group) => "/rounds/{group.round_id}?tab=spokes&person={row.id}"
    none => "?tab=spokes&person={row.id}"
  }

  <a href={@address} class.me={row.is_me}>{name_with_you(row.name, row.is_me)}</a>
}

// The bar for an error of `scale` fills its cell.
view CauseBar(score: Score, scale: Int) {
  live from_turn = score.error - score.turned_error
  live description = "{score.turned_error}° from the layout, {@from_turn}° from being turned around"

  <div class="bar" role="img" tabindex="0" aria-label={@description} data-tip={@description}>
    <i class="layout" style.width="{100 * score.turned_error / scale}%"></i>
    <i class="turn" style.width="{100 * @from_turn / scale}%"></i>
  </div>
}
