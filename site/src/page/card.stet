// A card that tells about the colony that the pointer or the keys have chosen.
import widgets/floating
import ../rules/colony { Colony, adult_age }
import ./session

pub view Card() {
  if session.pointed_colony is some(coral) and session.hover is some(hover) {
    <div class="chosen" style.left="{hover.x}px" style.top="{hover.y}px"></div>
    <floating.Panel
      id="card"
      anchor={:point(hover.x, hover.y)}
      placement={floating.Placement { side: :top, align: :center, gap: 36 }}
      popup_class="colony"
    >
      <b>{coral.species.title} <span class="muted">", {age(coral)}"</span></b>
      <p>{doing(coral)}</p>
      if session.sea.lamp.reaches(coral.spot) { <p class="lit">"The lamp reaches it."</p> }
      <small>
        "{coral.eggs} eggs held, {coral.released} released. It needs {coral.genes.darkness} minutes of dark, and will then wait {coral.genes.patience} minutes for a neighbor."
      </small>
    </floating.Panel>
  }
}

fn age(coral: Colony) -> Text {
  if coral.age == 0 { "new this year" } else { "{coral.age.with_noun("year", "years")} old" }
}

fn doing(coral: Colony) -> Str {
  match coral.stage {
    :growing if coral.age < adult_age => "Too young to spawn."
    :growing => "Making eggs, and waiting for warm water."
    :ripe => "Ripe, and waiting for a bright evening."
    :primed => "Waiting for a dark evening."
    :ready => "Ready, and waiting for a neighbor’s scent."
    :spawning => "Spawning."
    :spent => "It has spawned this year."
    :missed => "It missed its night, and absorbed its eggs."
  }
}
