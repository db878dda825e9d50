// What a closed round shows to those who played, its host and admins.
import widgets/tabs
import ../../src/results { Results }
import ../../src/rounds { Heading }
import ./discretion { OnRequest }
import ./landmark_results { LandmarkResults }
import ./rankings { Rankings }
import ./spokes_view { SpokesView }

pub table ResultsTab | label: Str {
  spokes             | "Spokes"
  rankings           | "Rankings"
  landmarks          | "Landmarks"
}

pub view ResultsView(results: Results, heading: Heading, edit tab: ResultsTab?, edit person: Text) {
  // Those who played start at their own spokes.
  live first_tab: ResultsTab = if results.entries.any(it => it.is_me) { :spokes } else { :rankings }
  live shown = @tab else @first_tab
  live hiding = discretion.for_round(heading)

  <tabs.Tabs
    id="results"
    aria-label="Results"
    items={ResultsTab.all}
    selected={@shown}
    on.select={@tab = value}
  >
    view label(choice) { {choice.label} }
  </tabs.Tabs>
  <tabs.Panel id="results" class="stack">
    match @shown {
      :spokes => <OnRequest hiding={@hiding.in_results}>
        <SpokesView results={results} landmarks={heading.landmarks} person={edit @person}/>
      </OnRequest>
      :rankings => <Rankings results={results}/>
      :landmarks => <OnRequest hiding={@hiding.in_results}>
        <LandmarkResults results={results} landmarks={heading.landmarks}/>
      </OnRequest>
    }
  </tabs.Panel>
}
