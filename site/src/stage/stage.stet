// The side view of the set, where things are dragged.
import ../rules/dragging { End, Grip }
import ../rules/geometry { Point }
import ../rules/scene { Piece, Scene, Shade }
import ../rules/vector { Vector }
import ../studio
import ../wording
import ./frame
import ./gestures
import ./glow { Glow }
import ./props { Bowl, CameraProp, CardProp, LightProp, Table }
import ./rays { Beams, EdgeRays, FillRays, GlareMarks, ShadowMarks, Traces }

pub view Stage() {
  var shows_beams = not studio.current.is_about_glare
  var shows_traces = studio.current.is_about_glare
  var shows_edge_rays = studio.current is :size | :distance

  <div class="ray-switches">
    <label><input type="checkbox" checked={edit @shows_beams}/>"Rays to the spot"</label>
    <label><input type="checkbox" checked={edit @shows_traces}/>"Traces from the camera"</label>
    <label><input type="checkbox" checked={edit @shows_edge_rays}/>"Edge rays"</label>
    <span class="wide-only">"Drag anything with a dotted border."</span>
  </div>
  <div
    class="stage"
    class.pressed={gestures.is_stage_pressed}
    class.guessing={studio.is_guessing}
    class.unlit={studio.is_light_off}
  >
    if not studio.is_light_off { <Glow meter={studio.measured.meter}/> }
    <svg
      id="stage"
      viewBox="{frame.left} {-frame.top} {frame.width} {frame.height}"
      role="group"
      aria-label="Side view of the set"
      on.pointerdown={gestures.begin(event)}
      on.pointermove={gestures.follow(event)}
      on.pointerup={gestures.finish(event)}
      on.pointercancel={gestures.call_off(event)}
    >
      <g transform="scale(1 -1)">
        <Table/>
        <Bowl/>
        if studio.example is some(example) { <Outline example={example}/> }
        <StillStanding/>
        <Pieces/>
        if not studio.is_light_off {
          <ShadowMarks survey={studio.measured}/>
          <Probe spot={studio.reading.spot}/>
          <Rays shows_beams={@shows_beams} shows_traces={@shows_traces}/>
          if @shows_edge_rays { <EdgeRays tracer={studio.measured.meter.tracer}/> }
        }
        <Handles/>
      </g>
    </svg>
  </div>
}

view Rays(shows_beams: Bool, shows_traces: Bool) {
  if shows_beams {
    <Beams sight={studio.reading.sight}/>
    <FillRays meter={studio.measured.meter} spot={studio.reading.spot}/>
  }
  if shows_traces { <Traces traces={studio.measured.traces}/> }
  <GlareMarks traces={studio.measured.traces}/>
}

// Marks where an example has its white card, or else its light.
view Outline(example: Scene) {
  face = example.white_card?.face() else example.light.face()
  along = Vector.between(face.from, face.to)

  <rect
    class="example"
    transform="translate({face.from.x} {face.from.y}) rotate({along.degrees()})"
    y="-10"
    width={along.length()}
    height="20"
    rx="6"
  />
}

view Probe(spot: Point) {
  <g class="probe" transform="translate({spot.x} {spot.y})">
    <path class="pin" d="M0 0 L-13 -19 A16 16 0 1 1 13 -19 Z"/>
    <path class="arrows" d="M-4 -23 l-5 -5 l5 -5 M4 -23 l5 -5 l-5 -5"/>
  </g>
}

// A card that's only a guess isn't standing either, but it has a look of its own.
fn is_planned(piece: Piece) -> Bool {
  if studio.is_guessing { return false }
  match piece {
    :light => studio.set.light != studio.standing.light
    :camera => false
    :card(shade) => studio.set.card(shade) != studio.standing.card(shade)
  }
}

// The real pieces that she has other plans for. The one that she holds becomes the outline, so that
// it keeps the focus and her finger.
view StillStanding() {
  if is_planned(:light) {
    <Standing piece={:light}><LightProp light={studio.standing.light}/></Standing>
  }
  for shade in Shade.all {
    card = studio.standing.card(shade) else continue
    if is_planned(:card(shade)) {
      <Standing piece={:card(shade)}><CardProp card={card} shade={shade}/></Standing>
    }
  }
}

view Standing(piece: Piece, children: view()) {
  at = studio.standing.position(piece) else return
  name = wording.name_of(piece, studio.standing)

  <g
    class="fixed standing"
    role="img"
    aria-label="{name}, still standing at {wording.place_of(at)}"
  >
    children()
  </g>
}

view Pieces() {
  <Movable piece={:light}><LightProp light={studio.set.light}/></Movable>
  <Movable piece={:camera}><CameraProp at={studio.set.camera}/></Movable>
  for shade in Shade.all {
    card = studio.set.card(shade) else continue
    <Movable piece={:card(shade)}><CardProp card={card} shade={shade}/></Movable>
  }
}

view Movable(piece: Piece, children: view()) {
  at = studio.set.position(piece) else return
  note = if is_planned(piece) { " This is only planned." } else { "" }

  if studio.allows(:body(piece)) {
    <g
      class="movable"
      class.planned={is_planned(piece)}
      tabindex="0"
      role="application"
      aria-label={wording.name_of(piece, studio.set)}
      aria-description="{wording.place_of(at)}.{note} The arrow keys move it."
      on.pointerdown={gestures.press(:body(piece))}
      on.keydown={gestures.nudge(piece, event)}
    >
      children()
    </g>
  } else {
    <g class="fixed">children()</g>
  }
}

view Handles() {
  light = studio.set.light

  for end in End.all {
    <Handle end={end.of(light.face())} center={light.center} grip={:light_end(end)}/>
    for shade in Shade.all {
      card = studio.set.card(shade) else continue
      <Handle end={end.of(card.face())} center={card.center} grip={:card_end(shade, end)}/>
    }
  }
}

// The area to grab lies mostly past the end, so that a small lamp can still be picked up by its
// middle.
view Handle(end: Point, center: Point, grip: Grip) {
  if not studio.allows(grip) { return }
  <g
    class="handle"
    transform="translate({end.x} {end.y}) rotate({Vector.between(center, end).degrees()})"
    on.pointerdown={gestures.press(grip)}
  >
    <circle class="grab-area" cx="20" r="32"/>
    <circle class="knob" cx="7" r="9"/>
  </g>
}
