// What the screens say of a round from its heading.
import ../../src/rounds { Heading, Stage }

pub fn is_later_group(heading: Heading) -> Bool { heading.group > 1 }

pub fn full_title(heading: Heading) -> Text {
  if is_later_group(heading) { "{heading.title} (Group {heading.group})" } else { heading.title }
}

pub fn byline(heading: Heading) -> Text {
  host = if heading.is_mine { "you" } else { heading.host_name }
  "{heading.landmarks.size} landmarks · Hosted by {host}"
}

pub view StageBadge(stage: Stage) {
  match stage {
    :draft => <span class="badge warning">"Draft"</span>
    :open => <span class="badge success">"Open"</span>
    :closed => <span class="badge">"Closed"</span>
  }
}
