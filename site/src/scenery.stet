// The meadow behind the ring. It's afternoon when the count begins, and night when it ends.
import ./layout { height, width }

const far_hills = "M0 128Q110 78 250 118T520 112T800 104V200H0Z"
const meadow = "M0 152Q200 124 420 140T800 136V{height}H0Z"

// Stepping by two irrational fractions scatters things evenly, and the same way every time.
fn scatter(index: Int, step: F64, length: F64) -> F64 {
  spread = F64(index) * step
  ((spread - spread.floor()) * length).round()
}

fn across(index: Int) -> F64 { scatter(index, 0.7548777, width) }
fn down(index: Int, length: F64) -> F64 { scatter(index * index, 0.5698403, length) }

// `dusk` runs from 0 to 1.
pub view Scenery(dusk: F64) {
  <g class="scenery" style.--dusk={dusk} aria-hidden="true">
    <defs>
      <linearGradient id="day" x2="0" y2="1">
        <stop offset="0" stop-color="#8fcbea"/>
        <stop offset="0.8" stop-color="#fdf0c8"/>
      </linearGradient>
      <linearGradient id="sunset" x2="0" y2="1">
        <stop offset="0" stop-color="#9a7fc4"/>
        <stop offset="0.8" stop-color="#ffa568"/>
      </linearGradient>
      <linearGradient id="night" x2="0" y2="1">
        <stop offset="0" stop-color="#12143c"/>
        <stop offset="1" stop-color="#4b3a7c"/>
      </linearGradient>
    </defs>
    <rect fill="url(#day)" width={width} height="160"/>
    <rect class="sunset" fill="url(#sunset)" width={width} height="160"/>
    <g class="night">
      <rect fill="url(#night)" width={width} height="160"/>
      for i in 1..50 {
        <circle class="star" cx={across(i)} cy={down(i, 110.0)} r={0.7 + F64(i % 3) * 0.4}/>
      }
      <path class="star" d="M96 28a24 24 0 1 0 22 34a21 21 0 0 1-22-34Z"/>
    </g>
    <circle class="sun" cx="712" cy="52" r="28"/>
    <path class="hills" d={far_hills}/>
    <Tree x={52.0} y={150.0} size={1.0}/>
    <Tree x={104.0} y={146.0} size={0.65}/>
    <Tree x={768.0} y={150.0} size={0.85}/>
    <path class="meadow" d={meadow}/>
    for i in 1..64 {
      <g transform="translate({across(i)} {165.0 + down(i, height - 170.0)})">
        <path class="tuft" d="M0 0l-4-7m4 7v-10m0 10l5-7"/>
        if i % 3 == 0 { <circle class="daisy" cy="-11" r="2.6"/> }
      </g>
    }
    <g class="night">
      for i in 70..88 {
        <circle
          class="firefly"
          cx={across(i)}
          cy={150.0 + down(i, height - 170.0)}
          r="2"
          style.animation-delay="{-(i % 7)}s"
        />
      }
    </g>
  </g>
}

view Tree(x: F64, y: F64, size: F64) {
  <path
    class="tree"
    transform="translate({x} {y}) scale({size})"
    d="M-4 4V-20A18 18 0 0 1-19-48A20 20 0 0 1 19-48A18 18 0 0 1 4-20V4Z"
  />
}
