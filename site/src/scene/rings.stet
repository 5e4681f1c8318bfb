import ../rules/spot { Spot }
import ./projection { ground_plane }

// The ripple, spreading over the ground from where a deed was done.
pub view Rings(center: Spot, year: Int) {
  <g class="rings" transform={ground_plane} fill="none" stroke="#fffbe0" pointer-events="none">
    for delay in [0, 14, 28] {
      if year <= delay { continue }
      <circle
        cx={center.column}
        cy={center.row}
        r={F64(year - delay) * 0.09}
        stroke-width={0.2 - F64(delay) * 0.005}
        opacity={0.9 - F64(year) * 0.009}
      />
    }
  </g>
}
