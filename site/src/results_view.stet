// What a closed round shows to those who played, its host and admins.
import widgets/tabs
import ../../src/results { Results }
import ./landmark_results { LandmarkResults }
import ./rankings { Rankings }
import ./spokes_view { SpokesView }

pub table ResultsTab | label: Str {
  spokes             | "Spokes"
  rankings           | "Rankings"
  landmarks          | "Landmarks"
}

pub view ResultsView(
  results: Results,
  landmarks: List<Text>,
  edit tab: ResultsTab?,
  edit person: Text,
) {
  // Those who played start at their own spokes.
  live first_tab: ResultsTab = if results.entries.any(it => it.is_me) { :spokes } else { :rankings }
  live shown = @tab else @first_tab

  <tabs.Tabs
    id="results"
    aria-label="Results"
    items={ResultsTab.all}
    selected={@shown}
    on.select={@tab = value}
  >
    view label(choice) { {choice.label} }
  </tabs.Tabs>
  <tabs.Panel id="results" class="stack">
    match @shown {
      :spokes => <SpokesView results={results} landmarks={landmarks} person={edit @person}/>
      :rankings => <Rankings results={results}/>
      :landmarks => <LandmarkResults results={results} landmarks={landmarks}/>
    }
  </tabs.Panel>
}
