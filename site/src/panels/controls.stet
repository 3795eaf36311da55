// Sliders for all that the handles on the stage do, which suit a keyboard or a small screen.
import browser
import ../rules/scene { Card, Shade }
import ../rules/survey
import ../stroke
import ../studio
import ../wording { centimeters }

pub view Controls() {
  light = studio.set.light

  <div class="controls">
    <Slider
      label="Spot"
      shown={wording.side_of(studio.reading.spot.x)}
      range={(0, survey.spots.size - 1)}
      current={studio.probe}
      on.slide={studio.probe_near(survey.spots[value].x)}
    />
    if studio.allows(:light_end(:first)) {
      <Slider
        label="Size of the light"
        shown={centimeters(light.size)}
        range={(scene.smallest_light, scene.largest_light)}
        step={5}
        current={light.size}
        on.slide={studio.resize_light(value)}
      />
    }
    for shade in Shade.all {
      card = studio.set.card(shade) else continue
      <CardSliders shade={shade} card={card}/>
    }
  </div>
}

view CardSliders(shade: Shade, card: Card) {
  <Slider
    label="{shade.label}'s tilt"
    shown="{card.tilt}°"
    range={(-90, 90)}
    current={card.tilt}
    on.slide={studio.reshape_card(shade, value, card.length)}
  />
  <Slider
    label="{shade.label}'s length"
    shown={centimeters(card.length)}
    range={(scene.shortest_card, scene.longest_card)}
    step={5}
    current={card.length}
    on.slide={studio.reshape_card(shade, card.tilt, value)}
  />
}

// The browser moves a slider as soon as a finger lands, even one that goes on to scroll. So the
// value is held back until the finger has tapped or slid.
//
// That takes both kinds of event. Only pointer events show that the browser wants the finger for
// scrolling: it cancels the pointer, or sends none if another finger is scrolling already. But the
// finger can move the slider even then, and only touch events show that it's still down.
view Slider(label: Str, shown: Str, range: (Int, Int), step: Int = 1, current: Int, on.slide: Int) {
  live finger = stroke.follower()
  var is_touched = false
  var held_back: Int? = none

  fn pass_on() {
    if @held_back.take() is some(value) { on.slide(value) }
  }

  fn let_go() {
    @finger.drop()
    @is_touched = false
    @held_back = none
  }

  fn watch_fingers(input: HTMLInputElement) {
    input.on_touchstart(_ => @is_touched = true, passive: true)
    input.on_touchmove(event => {
      touch = event.target_touches.first() else return
      @finger.move_to(touch.client_x, touch.client_y)
      if @finger.is_sliding { pass_on() }
    }, passive: true)

    input.on_touchend(_ => {
      if @finger.lift() { pass_on() }
      let_go()
    })

    input.on_touchcancel(_ => let_go())
  }

  <label class="slider">
    <span>{label}</span>
    <b>{shown}</b>
    <input
      type="range"
      aria-label={label}
      aria-valuetext={shown}
      min={range.0}
      max={range.1}
      step={step}
      value={current}
      on.mount={watch_fingers(element)}
      on.pointerdown={@finger.land(event)}
      on.pointercancel={@finger.drop()}
      on.input={
        if @is_touched and not @finger.is_sliding { @held_back = value } else { on.slide(value) }
      }
    />
  </label>
}
