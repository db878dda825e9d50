// What everyone sees of a closed round.
import locale
import ../../src/results { Results }
import ./rankings { Ranking, Rankings }

pub view ResultsView(results: Results) {
  <dl class="stats">
    <Winners results={results} ranking={:as_pointed} label="Best as pointed"/>
    <Winners results={results} ranking={:after_turning} label="Best after turning"/>
  </dl>
  <Rankings results={results}/>
}

view Winners(results: Results, ranking: Ranking, label: Str) {
  live winners = rankings.rows_of(results, ranking).filter(row => row.place == 1)

  if @winners.first() is some(winner) {
    <div>
      <dt>{label}</dt>
      <dd>{locale.list(@winners.map(row => row.name))}</dd>
      <dd>"{winner.error}° of error in all"</dd>
    </div>
  }
}
