// The window on its easel, with a clear sheet over it that takes the pointer. They're separate
// drawings, so that moving the pointer doesn't repaint the glass.
import ../bench/apprentice
import ../bench/hand { Aim }
import ../bench/workshop
import ../glazier/breakage { Hinge }
import ../window/plane { Vec, nearest_whole }
import ./artwork { Artwork, Materials }
import ./fold { Folding }
import ./keys { steer }
import ./light { Glow, Sunlight }
import ./marks { Marks }
import ./svg { drawing_width, frame_width, strips_path, view_box }

// How near the pointer has to be to pick something up, in pixels.
const mouse_reach = 11.0
const finger_reach = 15.0

pub view Easel() {
  <div class="easel">
    if workshop.is_lit { <Glow pieces={workshop.inspection.pieces}/> }
    <svg class="materials" aria-hidden="true"><Materials/></svg>
    if workshop.is_handed_in and workshop.inspection.seams.first() is some(seam) {
      <Folding hinge={Hinge.of(seam.fold)}><Work/></Folding>
    } else {
      <svg class="window" viewBox={view_box} role="img" aria-label={workshop.design.title}>
        <Work/>
      </svg>
    }
    if workshop.is_lit { <Sunlight/> }
    <Sheet/>
  </div>
}

view Work() {
  <Artwork
    design={workshop.design}
    pieces={workshop.inspection.pieces}
    leading={workshop.shown}
    is_cut={workshop.is_handed_in}
  />
}

view Sheet() {
  // Only the pointer that began a gesture can carry it on.
  var pointer: Int? = none

  fn press(event: PointerEvent) {
    if event.button != 0 or @pointer is some(first) and first != event.id {
      return workshop.let_go()
    }

    @pointer = event.id
    workshop.press(aim_of(event))
  }

  fn finish(event: PointerEvent, is_canceled: Bool = false) {
    if @pointer != event.id { return }
    @pointer = none
    if is_canceled { workshop.let_go() } else { workshop.release() }
  }

  <svg
    class="sheet {workshop.hand.tool.name}"
    viewBox={view_box}
    role="application"
    aria-label="Lead lines"
    tabindex="0"
    on.keydown={steer(event)}
    on.pointerdown={press(event)}
    on.pointermove={if @pointer is none or @pointer == event.id { workshop.move(aim_of(event)) }}
    on.pointerup={finish(event)}
    on.pointercancel={finish(event, is_canceled: true)}
    on.pointerleave={workshop.leave()}
  >
    if workshop.shows_marks { <Marks/> }
    <FreshLead/>
    <Preview/>
  </svg>
}

fn aim_of(event: PointerEvent) -> Aim {
  scale = F64(drawing_width) / event.width
  Aim {
    place: Vec(event.x * scale - F64(frame_width), event.y * scale - F64(frame_width)),
    reach: scale * (if event.touch { finger_reach } else { mouse_reach }),
  }
}

view FreshLead() {
  live lines =
    strips_path(apprentice.fresh_lead.filter(strip => workshop.leading.strips.has(strip)))

  if not @lines.is_empty() { <path class="laying fresh" key={@lines} d={@lines}/> }
}

// What's about to happen.
view Preview() {
  match workshop.intent {
    some(:trace(strips) | :draw(strips)) => {
      <path class="outline" d={strips_path(strips)}/>
      <path class="laying" d={strips_path(strips)}/>
    }
    some(:lift(strips)) => <path class="lifting" d={strips_path(strips)}/>
    else => {}
  }
  if workshop.origin is some(from) { <circle class="anchor" cx={from.x} cy={from.y} r="4.5"/> }
  if workshop.target is some(to) { <circle class="target" cx={to.x} cy={to.y} r="4.5"/> }
  if workshop.hand.tool == :draw and workshop.intent is some(:draw([strip])) {
    middle = Vec.of(strip.from).toward(Vec.of(strip.to), 0.5)
    <text class="length" x={middle.x} y={middle.y - 10.0}>
      "{nearest_whole(strip.length())} mm"
    </text>
  }
  if workshop.hand.aim is some(aim) {
    <circle class="sight" cx={aim.place.x} cy={aim.place.y} r={aim.reach}/>
  }
}
