// A series' overall results, as reached from one of its closed groups.
import text_search
import widgets/tabs
import ../../src/overall { OverallResults, OwnPlaces }
import ../../src/results { Entry, Results }
import ../../src/rounds { Heading }
import ./discretion { OnRequest }
import ./headings { full_title }
import ./landmark_results { LandmarkResults }
import ./layout { Shell }
import ./rankings { Group, Rankings }
import ./results_view { ResultsTab }
import ./spreadsheet
import ./spreadsheet { DownloadButton }
import ./wording { ordinal }

view OverallScreen(id: Text, edit tab: ResultsTab = :rankings) at "/rounds/{id}/overall" in Shell {
  live round = await Server.rounds.get(id)
  live shown = await Server.overall.get(id)
  live heading = @round.heading

  <title>"{@heading.title}: overall results"</title>
  <header>
    <hgroup>
      <h1>"Overall results"</h1>
      <p><a href="/rounds/{id}">"Back to {full_title(@heading)}"</a></p>
    </hgroup>
    if @shown is some(:everyone(all)) {
      <DownloadButton
        on.click={spreadsheet.download(
          "{@heading.title} (all groups)",
          spreadsheet.overall_csv(all, @heading.landmarks),
        )}
      />
    }
  </header>
  match @shown {
    some(:everyone(all)) => <Everyone all={all} heading={@heading} tab={edit @tab}/>
    some(:own(places)) => <YourPlaces places={places}/>
    none => <p class="empty">
      "There are no overall results for you here. They need two closed groups, and are for the host, admins and those who are ranked."
    </p>
  }
}

view YourPlaces(places: OwnPlaces) {
  <dl class="stats">
    <div><dt>"As pointed"</dt><dd>"{ordinal(places.place)} of {places.ranked_count}"</dd></div>
    <div>
      <dt>"After turning"</dt>
      <dd>"{ordinal(places.turned_place)} of {places.ranked_count}"</dd>
    </div>
  </dl>
  <p class="muted">
    "These are your places among everyone who is ranked in a closed group. They can move as groups close or are deleted."
  </p>
}

// Each person's spokes are in their own group's results, which the rankings link to.
const overall_tabs: List<ResultsTab> = [:rankings, :landmarks]

view Everyone(all: OverallResults, heading: Heading, edit tab: ResultsTab) {
  live hiding = discretion.for_round(heading)
  live results = as_one_round(all)
  live groups =
    Map.of(all.entries, it => (copy it.entry.id, Group { round_id: it.round_id, number: it.group }))

  <tabs.Tabs
    id="overall"
    aria-label="Overall results"
    items={overall_tabs}
    selected={if @tab is :landmarks { :landmarks } else { :rankings }}
    on.select={@tab = value}
  >
    view label(choice) { {choice.label} }
  </tabs.Tabs>
  <tabs.Panel id="overall" class="stack">
    if @tab is :landmarks {
      <OnRequest hiding={@hiding.in_results}>
        <LandmarkResults results={@results} landmarks={heading.landmarks}/>
      </OnRequest>
    } else {
      <Rankings results={@results} groups={@groups}/>
    }
  </tabs.Panel>
}

fn as_one_round(all: OverallResults) -> Results {
  entries = all.entries.map(it => Entry { ..it.entry, standing: it.standing })
  Results { truths: all.truths, entries: entries.sorted_by(it => text_search.fold(it.name)) }
}
