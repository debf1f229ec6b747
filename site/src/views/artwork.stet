// The window itself: the paper pattern, the glass that has been cut for it, the paint and the lead.
import ../designs/design { Design }
import ../designs/sketch { Paint }
import ../glazier/breakage { cracks_in }
import ../glazier/inspection { Piece }
import ../window/glass { Glass }
import ../window/grid { window_height, window_width }
import ../window/leading { Leading }
import ../window/outline { Outline }
import ../window/strip { drawn_width }
import ./svg { curve_path, dot_radius, dots_path, frame_width, outline_path, strips_path }

const grain_count = 5

// The gradients and patterns that the other drawings refer to.
pub view Materials() {
  <defs>
    for glass in Glass.all {
      <radialGradient id="glass-{Int(glass)}" cx="0.42" cy="0.36" r="0.8">
        <stop
          offset="0"
          stop-color="hsl({glass.hue} {glass.saturation + 12}% {glass.lightness + 9}%)"
        />
        <stop offset="0.55" stop-color="hsl({glass.hue} {glass.saturation}% {glass.lightness}%)"/>
        <stop offset="1" stop-color="hsl({glass.hue} {glass.saturation}% {glass.lightness - 13}%)"/>
      </radialGradient>
    }
    for grain in 0..grain_count {
      <pattern
        id="grain-{grain}"
        width="320"
        height="320"
        patternUnits="userSpaceOnUse"
        patternTransform="rotate({grain * 37 + 12})"
      >
        <image href="/streaks.svg" width="320" height="320"/>
      </pattern>
    }
  </defs>
}

// Once the glazier has tried to cut the window, the panes that broke are shown in glass too.
pub view Artwork(design: Design, pieces: List<Piece>, leading: Leading, is_cut: Bool) {
  <g class="cartoon">
    for i, patch in design.picture key i {
      glass = patch.glass
      <path
        d={outline_path(Outline.of(patch.shape))}
        fill="hsl({glass.hue} {glass.saturation * 3 / 4}% {48 + glass.lightness / 2}%)"
      />
    }
    <rect class="wash" width={window_width} height={window_height} fill="url(#grain-4)"/>
  </g>
  <g class="glass">
    for i, piece in pieces key i {
      if not piece.is_rejected() or (is_cut and not piece.is_mixed()) { <GlassPane piece={piece}/> }
    }
  </g>
  <Paintwork paint={design.paint}/>
  if is_cut {
    <Cracks pieces={pieces.filter(piece => not piece.is_cramped())}/>
  }
  <Lead leading={leading}/>
  <Frame/>

  // The lead would hide a tiny pane's cracks, so those go on top.
  if is_cut { <Cracks pieces={pieces.filter(Piece.is_cramped)}/> }
}

// Four mitered lengths of oak.
view Frame() {
  (right, bottom, w) = (window_width, window_height, frame_width)

  <g class="frame">
    <path fill="#5b4027" d="M0 0l-{w} -{w}H{right + w}l-{w} {w}Z"/>
    <path fill="#432e1b" d="M{right} 0l{w} -{w}V{bottom + w}l-{w} -{w}Z"/>
    <path fill="#3a2717" d="M0 {bottom}l-{w} {w}H{right + w}l-{w} -{w}Z"/>
    <path fill="#503821" d="M0 0l-{w} -{w}V{bottom + w}l{w} -{w}Z"/>
    <rect class="molding" x="-9" y="-9" width={right + 18} height={bottom + 18}/>
    <rect
      class="lead"
      stroke-width={drawn_width}
      x="-1"
      y="-1"
      width={right + 2}
      height={bottom + 2}
    />
  </g>
}

view GlassPane(piece: Piece) {
  live shape = outline_path(piece.outline)

  // The grain follows from the pane's own shape, so it stays put while other panes change.
  live grain = piece.outline.rim.sum(corner => corner.x + corner.y) % grain_count

  <path class="pane" d={@shape} fill="url(#glass-{Int(piece.glass)})"/>
  <path d={@shape} fill="url(#grain-{@grain})"/>
}

view Cracks(pieces: List<Piece>) {
  for i, crack in pieces.flat_map(cracks_in) key i {
    <g class="crack" style.--delay="{i * 110}ms">
      <path class="gap" d={curve_path(crack)} pathLength="1"/>
      <path d={curve_path(crack)} pathLength="1"/>
    </g>
  }
}

view Paintwork(paint: List<Paint>) {
  <g class="paint">
    for i, detail in paint key i {
      match detail {
        :stroke(line) => <path d={curve_path(line)}/>
        :dot(center) => {
          <circle cx={center.x} cy={center.y} r={dot_radius}/>
          <circle class="glint" cx={center.x + 1.5} cy={center.y - 2.0} r="1.8"/>
        }
      }
    }
  </g>
}

view Lead(leading: Leading) {
  live lines = strips_path(leading.strips)
  live soldered = leading.joints().filter((_, neighbors) => neighbors.size > 2).keys()

  <g class="leadwork">
    <path class="lead" stroke-width={drawn_width} d={@lines}/>
    <path class="solder" d={dots_path(@soldered)}/>
    <path class="sheen" d={@lines}/>
  </g>
}
