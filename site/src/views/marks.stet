// The glazier's marks on the window, which show just what failed, and where.
import ../bench/workshop
import ../glazier/findings { Fault, Finding, Rule }
import ../glazier/limits { least_room }
import ../glazier/necks { Neck }
import ../glazier/notches { Notch }
import ../glazier/tags { tag_places }
import ../glazier/ticks { ticks_for }
import ../window/plane { Vec }
import ./svg { curve_path, line_path, outline_path }

// From the bottom up. A seam's chalk would hide the marks on its lead, so it goes first. A neck
// often ends at a notch's tip, and has the smaller dots. Ticks are the smallest marks of all.
type Layer = seams | hatching | notches | necks | tiny_panes | ticks

// The ticks' edging stays down with the hatching, since it would hide too much on top.
type Figure =
  | hatching(strays: Text, edging: Text)
  | ticks(Text)
  | chalk(Text)
  | ruler(Notch)
  | calipers(Neck)
  | coin(center: Vec, rim: Text)

// One figure of the finding that's at this `index` in the glazier's list.
data Mark { index: Int, rule: Rule, layer: Layer, figure: Figure }

fn figures_for(fault: Fault) -> List<(Layer, Figure)> {
  match fault {
    :flawed(piece, :mixed(coloring)) => {
      strays = coloring.strays.map(scrap => "{curve_path(scrap.corners)}Z").join("")
      ticks = ticks_for(coloring.strays, piece.pane).map(ends => curve_path(ends)).join("")
      var figures: List<(Layer, Figure)> = [(:hatching, :hatching(strays, ticks))]
      if not ticks.is_empty() { figures.push((:ticks, :ticks(ticks))) }
      figures
    }
    :flawed(_, :notch(notch)) => [(:notches, :ruler(notch))]
    :flawed(_, :hole(ring)) => [(:notches, :chalk("{line_path(ring)}Z"))]
    :flawed(_, :slit(sides)) => [
      (:notches, :chalk(sides.map(it => line_path([it.from, it.to])).join(""))),
    ]
    :flawed(_, :neck(neck)) => [(:necks, :calipers(neck))]
    :flawed(piece, :cramped(room)) => [
      (:tiny_panes, :coin(room.center, "{line_path(piece.outline.rim)}Z")),
    ]
    :folds(seam) => [(:seams, :chalk(line_path(seam.joints)))]
  }
}

fn marks_for(findings: [Finding]) -> List<Mark> {
  var marks = List<Mark>()
  for index, finding in findings {
    for (layer, figure) in figures_for(finding.fault) {
      marks.push(Mark { index, rule: finding.rule, layer, figure })
    }
  }

  marks.sort_by(mark => Int(mark.layer))
  marks
}

pub view Marks() {
  live marks = marks_for(workshop.findings)
  live places = tag_places(workshop.findings)

  <defs>
    <pattern
      id="hatching"
      width="7"
      height="7"
      patternUnits="userSpaceOnUse"
      patternTransform="rotate(40)"
    >
      // The stripes run both ways, so that nothing long and thin can lie between them.
      <path d="M0 0H7V1H1V7H0Z" fill="#5b2a9d" opacity="0.55"/>
    </pattern>
  </defs>
  for mark in @marks key "{mark.layer.name} {mark.index}" {
    <g class="mark rule-{mark.rule.name}" class.faded={is_faded(mark.index)}>
      if workshop.singled_out == mark.index and mark.layer != :ticks {
        <Culprit index={mark.index}/>
      }
      <Evidence figure={mark.figure}/>
    </g>
  }
  for i, finding in workshop.findings key i {
    if @places.get(i) is some(place) {
      <Tag finding={finding} place={place} is_dim={is_faded(i)}/>
    }
  }
}

fn is_faded(finding: Int) -> Bool { workshop.singled_out is some(chosen) and chosen != finding }

// The outline of the pane that a finding is about. A seam has none.
view Culprit(index: Int) {
  if workshop.findings.get(index)?.fault is some(:flawed(piece, _)) {
    <path class="culprit" d={outline_path(piece.outline)}/>
  }
}

view Evidence(figure: Figure) {
  match figure {
    :hatching(strays, edging) => {
      <path class="strays" fill="url(#hatching)" d={strays}/>
      <path class="edging" d={edging}/>
    }
    :ticks(lines) => <path class="ticks" d={lines}/>
    :chalk(line) => <Chalk line={line}/>
    :ruler(notch) => {
      <path class="ruler" d={line_path([notch.mouth.from, notch.mouth.to])}/>
      <path class="depth" d={curve_path([notch.foot(), Vec.of(notch.tip)])}/>
      <circle cx={notch.tip.x} cy={notch.tip.y} r="5"/>
    }
    :calipers(neck) => {
      <Chalk line={curve_path([neck.from, neck.to])}/>
      <circle cx={neck.from.x} cy={neck.from.y} r="2.5"/>
      <circle cx={neck.to.x} cy={neck.to.y} r="2.5"/>
    }
    :coin(center, rim) => {
      <Chalk line={rim}/>
      <circle class="needed" cx={center.x} cy={center.y} r={F64(least_room) / 2.0}/>
    }
  }
}

// A bright line on a dark one shows up against any glass.
view Chalk(line: Str) {
  <path class="shadow" d={line}/>
  <path class="chalk" d={line}/>
}

view Tag(finding: Finding, place: Vec, is_dim: Bool) {
  <g
    class="tag rule-{finding.rule.name}"
    class.faded={is_dim}
    transform="translate({place.x} {place.y})"
  >
    <rect x="-23" y="-8" width="46" height="16" rx="8"/>
    <text y="3.7">{finding.tag}</text>
  </g>
}
