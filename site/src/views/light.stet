// The colored light that a finished window throws into the room.
import ../glazier/inspection { Piece }
import ./svg { outline_path, view_box }

pub view Glow(pieces: List<Piece>) {
  <svg class="glow" viewBox={view_box} aria-hidden="true">
    for i, piece in pieces key i {
      glass = piece.glass
      <path
        d={outline_path(piece.outline)}
        fill="hsl({glass.hue} 100% {min(glass.lightness, 62)}%)"
      />
    }
  </svg>
}

pub view Sunlight() { <div class="sunlight"></div> }
