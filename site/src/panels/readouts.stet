// The figures beside the stage.
import ../rules/scene { sample_count }
import ../rules/sight { Shading }
import ../rules/survey { Reading, Survey }
import ../wording { centimeters }

pub view SpotPanel(reading: Reading) {
  sight = reading.sight

  <section class="panel">
    <header>
      <h2>"What the spot sees"</h2>
      <span id="shading">{sight.shading().label}</span>
    </header>
    <div class="pips" aria-hidden="true">
      for i, beam in sight.beams key i { <span class.stopped={not beam.arrives()}></span> }
    </div>
    <p id="tally">
      <b class="visible">"{sight.visible}"</b>
      " visible + "
      <b class="blocked">"{sight.blocked}"</b>
      " blocked = "
      <b>"{sample_count}"</b>
    </p>
  </section>
}

pub view SetPanel(survey: Survey) {
  <section class="panel">
    <h2>"Across the set"</h2>
    <dl class="figures">
      <div>
        <dt class="key key-shadow">"Full shadow"</dt>
        <dd id="full-shadow"><Width survey={survey} shading={:shadow}/></dd>
      </div>
      <div>
        <dt class="key key-soft-edge">"Soft edge"</dt>
        <dd id="soft-edge"><Width survey={survey} shading={:soft_edge}/></dd>
      </div>
      <div><dt>"Light on the soup"</dt><dd>"{survey.soup_percent()}%"</dd></div>
      <div><dt>"Glare on the soup"</dt><dd id="glare">{centimeters(survey.glare_width())}</dd></div>
    </dl>
  </section>
}

view Width(survey: Survey, shading: Shading) {
  {centimeters(survey.width_of(shading))}
  if survey.is_cut_short(shading) { " " <small>"or more"</small> }
}
