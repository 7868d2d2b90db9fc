import ../rules/hull { Hull }

// A small picture of a hull, with its bow at the top.
pub view Silhouette(paper: Hull) {
  points = paper.outline().map(corner => "{corner.y.to_fixed(1)},{(-corner.x).to_fixed(1)}")

  <svg class="silhouette" viewBox="-34 -34 68 68" aria-hidden="true">
    <polygon points={points.join(" ")}/>
  </svg>
}
