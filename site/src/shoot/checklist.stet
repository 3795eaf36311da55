// Each mark of the brief, with its figure and whether the standing set meets it.
import icons { Icon }
import ../wording { centimeters }
import ./brief { Brief, Mark }
import ./figures { Figures }

pub view Checklist(brief: Brief, now: Figures, earlier: Figures?) {
  <ul id="checklist" aria-label="Marks">
    for i, mark in brief.marks() key i {
      is_met = mark.is_met_by(now)
      figure = figure_for(mark, now)
      was = figure_for(mark, earlier else now)

      <li class.met={is_met}>
        <Icon name={if is_met { icons.check } else { icons.x }}/>
        <span class="mark"><b>{name_of(mark)}</b> ", {wanted_by(mark)}"</span>
        <span class="figure">
          <b>{figure}</b> if was != figure { " " <span class="was">"(was {was})"</span> }
        </span>
        <span class="outcome">
          if is_met { "Met" } else { "Not met" }
        </span>
      </li>
    }
  </ul>
}

table name_of(mark: Mark) -> Str {
  :edge_at_most(_) or :edge_at_least(_) => "The bowl's edge"
  :glare_between(_, _) or :no_glare     => "Glare on the soup"
  :soup_at_least(_)                     => "Light on the soup"
  :shadow_at_least(_)                   => "Light in the shadow"
  :clear_shot                           => "Clear shot"
}

fn wanted_by(mark: Mark) -> Text {
  match mark {
    :edge_at_most(most) => "at most {centimeters(most)}"
    :edge_at_least(least) => "at least {centimeters(least)}"
    :glare_between(least, most) => "{wording.in_centimeters(least)} to {centimeters(most)}"
    :no_glare => "none"
    :soup_at_least(least) | :shadow_at_least(least) => "at least {least}%"
    :clear_shot => "no soup hidden"
  }
}

fn figure_for(mark: Mark, figures: Figures) -> Text {
  match mark {
    :edge_at_most(_) | :edge_at_least(_) => wording.width(figures.edge, figures.is_edge_cut_short)
    :glare_between(_, _) | :no_glare => centimeters(figures.glare)
    :soup_at_least(_) => "{figures.soup}%"
    :shadow_at_least(_) => if figures.shadow is some(percent) { "{percent}%" } else { "No shadow" }
    :clear_shot => centimeters(figures.hidden)
  }
}
