// The words and gauges that lie over the picture.
import ./cues
import ./session
import ./words

pub view Heading() {
  <header>
    <h1>"The Night the Reef Spawns"</h1>
    <p class="date">{words.date(session.sea.date, session.sea.is_skipping)}</p>
    <p class="story">{words.story(session.sea)}</p>
    if not session.was_touched and session.sea.seconds < 40.0 {
      <p class="hint">"Drag the moon · Tap the lamp · Stir the water"</p>
    }
  </header>
}

pub view Cues() {
  <ul class="cues" aria-label="The corals’ cues">
    for cue in cues.of(session.sea, session.shown_moon.shows_phase) {
      <li>
        <b>{cue.name}</b>
        <span class="muted">{cue.reading}</span>
        <progress aria-label={cue.name} max="100" value={cue.progress}></progress>
        <small>{cue.outcome}</small>
      </li>
    }
  </ul>
}

pub view Tally() {
  live year = session.sea.this_year()

  <dl class="tally" aria-label="This year">
    <div class="eggs"><dt>"Eggs"</dt><dd>{@year.eggs.with_commas()}</dd></div>
    <div class="gold"><dt>"Fertilized"</dt><dd>{@year.fertilized.with_commas()}</dd></div>
    <div><dt>"Settled"</dt><dd>"{@year.settled}"</dd></div>
  </dl>
}
