// What's drawn over the sheet: each dent's number, its pops, the keyboard's aim, and the swing of
// the hammer.
import ./picture/outline { Outline, Point }
import ./steel/glimpse { Glimpse }

pub view DentMarks(outline: Outline, glimpse: Glimpse) {
  for i, dent in glimpse.dents key i {
    <g class="dent-mark {dent.side.name}" transform={outline.point_of(dent.spot).translation()}>
      // Each click has a key of its own, which starts the animation afresh.
      if glimpse.has_popped(i) {
        <g class="pop" key={dent.clicks}><circle r="40"/><text y="-52">"pop!"</text></g>
      }
      <g class="tag" transform="translate(32 30)"><circle r="11"/><text y="5">{i + 1}</text></g>
    </g>
  }
}

pub view Aim(point: Point) {
  <g class="aim" transform={point.translation()}><circle r="13"/><circle r="1.5"/></g>
}

// Its face is on the point.
pub view Hammer(point: Point) {
  <g transform={point.translation()}>
    <g class="hammer">
      <g transform="rotate(24)">
        <rect class="handle" x="10" y="-53" width="190" height="20" rx="9"/>
        <circle class="head" cy="-86" r="17"/>
        <path
          class="head"
          d="M-20 0 H20 V-18 L14 -24 L21 -30 V-60 L10 -72 H-10 L-21 -60 V-30 L-14 -24 L-20 -18 Z"
        />
      </g>
    </g>
  </g>
}
