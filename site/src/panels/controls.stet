// Sliders for all that the handles on the stage do, which suit a keyboard or a small screen.
import browser
import ../rules/scene { Card, Shade }
import ../rules/survey
import ../stroke { Stroke, is_tap }
import ../studio
import ../wording { centimeters }

pub view Controls() {
  light = studio.set.light

  <div class="controls">
    <Slider
      label="Spot"
      shown={wording.side_of(studio.reading.spot.x)}
      range={(0, survey.spots.size - 1)}
      current={studio.probe}
      on.slide={studio.probe_near(survey.spots[value].x)}
    />
    if studio.allows(:light_end(:first)) {
      <Slider
        label="Size of the light"
        shown={centimeters(light.size)}
        range={(scene.smallest_light, scene.largest_light)}
        step={5}
        current={light.size}
        on.slide={studio.resize_light(value)}
      />
    }
    for shade in Shade.all {
      card = studio.set.card(shade) else continue
      <CardSliders shade={shade} card={card}/>
    }
  </div>
}

view CardSliders(shade: Shade, card: Card) {
  <Slider
    label="{shade.label}'s tilt"
    shown="{card.tilt}°"
    range={(-90, 90)}
    current={card.tilt}
    on.slide={studio.reshape_card(shade, value, card.length)}
  />
  <Slider
    label="{shade.label}'s length"
    shown={centimeters(card.length)}
    range={(scene.shortest_card, scene.longest_card)}
    step={5}
    current={card.length}
    on.slide={studio.reshape_card(shade, card.tilt, value)}
  />
}

view Slider(label: Str, shown: Str, range: (Int, Int), step: Int = 1, current: Int, on.slide: Int) {
  // The browser moves a slider as soon as a finger lands, even one that goes on to scroll. So the
  // value is held back until the finger has tapped or slid.
  var is_touched = false
  var stroke: Stroke? = none
  var held_back: Int? = none

  fn pass_on() {
    if @held_back.take() is some(value) { on.slide(value) }
  }

  fn let_go() {
    @is_touched = false
    @stroke = none
    @held_back = none
  }

  fn watch_fingers(input: HTMLInputElement) {
    input.on_touchstart(_ => @is_touched = true, passive: true)
    input.on_touchmove(event => {
      finger = event.target_touches.first() else return
      if edit @stroke is some(going) { going.move_to(finger.client_x, finger.client_y) }
      if @stroke?.is_sliding == true { pass_on() }
    }, passive: true)

    input.on_touchend(_ => {
      if @stroke is some(ended) and is_tap(ended) { pass_on() }
      let_go()
    })

    input.on_touchcancel(_ => let_go())
  }

  <label class="slider">
    <span>{label}</span>
    <b>{shown}</b>
    <input
      type="range"
      aria-label={label}
      aria-valuetext={shown}
      min={range.0}
      max={range.1}
      step={step}
      value={current}
      on.mount={watch_fingers(element)}
      on.pointerdown={@stroke = Stroke.begun_by(event)}
      on.pointercancel={@stroke = none}
      on.input={
        if @is_touched and @stroke?.is_sliding != true {
          @held_back = value
        } else {
          on.slide(value)
        }
      }
    />
  </label>
}
