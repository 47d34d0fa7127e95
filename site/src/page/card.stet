// A card that tells about the colony that the pointer or the keys have chosen.
import shading { Vec2, vec2 }
import widgets/floating
import ../rules/colony { Colony, adult_age }
import ../sea/family { Tie }
import ./session
import ./statement
import ./words

pub view Card() {
  if session.shown_colony is some(coral) and session.ring_place is some(at) {
    ring = session.viewport.to_window(at)
    above = session.viewport.to_window(top_of_family(at, session.family_ties))
    <div class="chosen" style.left="{ring.x}px" style.top="{ring.y}px"></div>

    // A Panel keeps to the side that it last fitted on, so it starts over in a window of a new
    // size.
    <floating.Panel
      key="{session.viewport.size.x} by {session.viewport.size.y}"
      id="card"
      anchor={:point(F64(above.x), F64(above.y))}
      placement={floating.Placement { side: :top, align: :center, gap: 36 }}
      popup_class="colony"
    >
      <b>{words.name(coral.species, coral.id)} <span class="muted">", {age(coral)}"</span></b>
      <p>{doing(coral)}</p>
      if session.sea.lamp.reaches(coral.spot) { <p class="lit">"The lamp reaches it."</p> }
      <small>
        "{coral.eggs} eggs held, {coral.released} released. It needs {coral.genes.darkness} minutes of dark, and will then wait {coral.genes.patience} minutes for a neighbor."
      </small>
      for account in session.sea.accounts(session.sea.date.year) if account.id == coral.id {
        <small class="brief">{statement.in_brief(account)}</small>
      }
      <ul class="family">
        if coral.parents is some(parents) {
          <li class="parent">"Mother: {parent_name(parents.mother, coral)}"</li>
          <li class="parent">"Father: {parent_name(parents.father, coral)}"</li>
        } else {
          <li>"Founder"</li>
        }
        <li class="child">
          "{family.count_children(coral, session.sea).with_noun("child", "children")} in its life"
        </li>
      </ul>
    </floating.Panel>
  }
}

// The card goes above the colony's highest relative, so that it covers none of the lines.
fn top_of_family(at: Vec2, ties: [Tie]) -> Vec2 {
  var top = at.y
  for tie in ties { top = min(top, tie.to.y) }
  vec2(at.x, top)
}

fn parent_name(id: Int, child: Colony) -> Text {
  words.name(child.species, id)
    + (if family.is_alive(id, session.sea.reef) { "" } else { " (dead)" })
}

fn age(coral: Colony) -> Text {
  if coral.age == 0 { "new this year" } else { "{coral.age.with_noun("year", "years")} old" }
}

fn doing(coral: Colony) -> Str {
  match coral.stage {
    :growing if coral.age < adult_age => "Too young to spawn."
    :growing => "Making eggs, and waiting for warm water."
    :ripe => "Ripe, and waiting for a bright evening."
    :primed => "Waiting for a dark evening."
    :ready => "Ready, and waiting for a neighbor’s scent."
    :spawning => "Spawning."
    :spent => "It has spawned this year."
    :missed => "It missed its night, and absorbed its eggs."
  }
}
