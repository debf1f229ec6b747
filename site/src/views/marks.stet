// The glazier's marks on the window, which show just what failed, and where.
import ../bench/workshop
import ../glazier/findings { Finding, Rule }
import ../glazier/inspection { Flaw }
import ../glazier/limits { least_room }
import ../glazier/tags { tag_places }
import ../glazier/ticks { ticks_for }
import ../window/grid { Point }
import ../window/plane { Vec }
import ./svg { curve_path, line_path, outline_path }

pub view Marks() {
  live places = tag_places(workshop.findings)
  live ticks = workshop.findings.map(ticks_path)

  <defs>
    <pattern
      id="hatching"
      width="7"
      height="7"
      patternUnits="userSpaceOnUse"
      patternTransform="rotate(40)"
    >
      // The stripes run both ways, so that nothing long and thin can lie between them.
      <path d="M0 0H7V1H1V7H0Z" fill="#5b2a9d" opacity="0.55"/>
    </pattern>
  </defs>

  // A seam's chalk would hide the marks on its lead, so it goes first. A neck often ends at a
  // notch's tip. Its dots are the smaller, so they go on top.
  for rule in Rule.all.sorted_by(it => it != :seam) {
    for i, finding in workshop.findings key i {
      if finding.rule != rule { continue }
      <g class="mark rule-{rule.name}" class.faded={is_faded(i)}>
        match finding.fault {
          :flawed(piece, flaw) => {
            if workshop.singled_out == i { <path class="culprit" d={outline_path(piece.outline)}/> }
            <Evidence flaw={flaw} rim={piece.outline.rim}/>
            if flaw is :mixed(_) { <path class="edging" d={@ticks.get(i) else ""}/> }
          }
          :folds(seam) => <Chalk line={line_path(seam.joints)}/>
        }
      </g>
    }
  }

  // Ticks are the smallest marks, so they go over all the others. Their edging would hide too much.
  for i, path in @ticks key i {
    if not path.is_empty() {
      <g class="mark rule-color" class.faded={is_faded(i)}><path class="ticks" d={path}/></g>
    }
  }
  for i, finding in workshop.findings key i {
    if @places.get(i) is some(place) {
      <Tag finding={finding} place={place} is_dim={is_faded(i)}/>
    }
  }
}

fn ticks_path(finding: Finding) -> Text {
  :flawed(piece, :mixed(coloring)) = finding.fault else return ""
  ticks_for(coloring.strays, piece.pane).map(ends => curve_path(ends)).join("")
}

fn is_faded(finding: Int) -> Bool { workshop.singled_out is some(chosen) and chosen != finding }

view Evidence(flaw: Flaw, rim: List<Point>) {
  match flaw {
    :mixed(coloring) => {
      strays = coloring.strays.map(scrap => "{curve_path(scrap.corners)}Z").join("")
      <path class="strays" fill="url(#hatching)" d={strays}/>
    }
    :notch(notch) => {
      <path class="ruler" d={line_path([notch.mouth.from, notch.mouth.to])}/>
      <path class="depth" d={curve_path([notch.foot(), Vec.of(notch.tip)])}/>
      <circle cx={notch.tip.x} cy={notch.tip.y} r="5"/>
    }
    :hole(ring) => <Chalk line="{line_path(ring)}Z"/>
    :slit(sides) => <Chalk line={sides.map(side => line_path([side.from, side.to])).join("")}/>
    :neck(neck) => {
      <Chalk line={curve_path([neck.from, neck.to])}/>
      <circle cx={neck.from.x} cy={neck.from.y} r="2.5"/>
      <circle cx={neck.to.x} cy={neck.to.y} r="2.5"/>
    }
    :cramped(room) => {
      <Chalk line="{line_path(rim)}Z"/>
      <circle class="needed" cx={room.center.x} cy={room.center.y} r={F64(least_room) / 2.0}/>
    }
  }
}

// A bright line on a dark one shows up against any glass.
view Chalk(line: Str) {
  <path class="shadow" d={line}/>
  <path class="chalk" d={line}/>
}

view Tag(finding: Finding, place: Vec, is_dim: Bool) {
  <g
    class="tag rule-{finding.rule.name}"
    class.faded={is_dim}
    transform="translate({place.x} {place.y})"
  >
    <rect x="-23" y="-8" width="46" height="16" rx="8"/>
    <text y="3.7">{finding.tag}</text>
  </g>
}
