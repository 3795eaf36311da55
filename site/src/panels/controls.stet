// Sliders for all that the handles on the stage do, which suit a keyboard or a small screen.
import ../rules/scene { Card, Shade }
import ../rules/survey
import ../studio
import ../wording { centimeters }

pub view Controls() {
  light = studio.set.light

  <div class="controls">
    <Slider
      label="Spot"
      shown={wording.side_of(studio.reading.spot.x)}
      range={(0, survey.spots.size - 1)}
      current={studio.probe}
      on.slide={studio.probe_near(survey.spots[value].x)}
    />
    if studio.allows(:light_end(:first)) {
      <Slider
        label="Size of the light"
        shown={centimeters(light.size)}
        range={(scene.smallest_light, scene.largest_light)}
        step={5}
        current={light.size}
        on.slide={studio.resize_light(value)}
      />
    }
    for shade in Shade.all {
      card = studio.set.card(shade) else continue
      <CardSliders shade={shade} card={card}/>
    }
  </div>
}

view CardSliders(shade: Shade, card: Card) {
  <Slider
    label="{shade.label}'s tilt"
    shown="{card.tilt}°"
    range={(-90, 90)}
    current={card.tilt}
    on.slide={studio.reshape_card(shade, value, card.length)}
  />
  <Slider
    label="{shade.label}'s length"
    shown={centimeters(card.length)}
    range={(scene.shortest_card, scene.longest_card)}
    step={5}
    current={card.length}
    on.slide={studio.reshape_card(shade, card.tilt, value)}
  />
}

view Slider(label: Str, shown: Str, range: (Int, Int), step: Int = 1, current: Int, on.slide: Int) {
  <label class="slider">
    <span>{label}</span>
    <b>{shown}</b>
    <input
      type="range"
      aria-label={label}
      aria-valuetext={shown}
      min={range.0}
      max={range.1}
      step={step}
      value={current}
      on.input={on.slide(value)}
    />
  </label>
}
