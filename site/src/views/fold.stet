// The window, folding along a seam. It's drawn twice, and each copy shows one side of the hinge.
import ../glazier/breakage { Hinge }
import ./svg { drawing_height, drawing_width, frame_width, view_box }

pub view Folding(hinge: Hinge, children: view()) {
  live pivot = hinge.from.toward(hinge.to, 0.5)
  live axis = hinge.to.minus(hinge.from)

  <Half id={0} hinge={hinge.reversed()}>children()</Half>
  <div
    class="flap"
    style.transform-origin="{percent_of(@pivot.x, drawing_width)}% {percent_of(@pivot.y, drawing_height)}%"
    style.--axis="{@axis.x}, {@axis.y}, 0"
  >
    <Half id={1} hinge={hinge}>children()</Half>
  </div>
}

view Half(id: Int, hinge: Hinge, children: view()) {
  <svg viewBox={view_box} aria-hidden="true">
    <clipPath id="half-{id}">
      <rect
        x="-1000"
        width="2000"
        height="1000"
        transform="translate({hinge.from.x} {hinge.from.y}) rotate({hinge.degrees()})"
      />
    </clipPath>
    <g clip-path="url(#half-{id})">children()</g>
  </svg>
}

fn percent_of(coordinate: F64, extent: Int) -> F64 {
  100.0 * (coordinate + F64(frame_width)) / F64(extent)
}
