// The night, the land and the cloud. None of it depends on the bolt, so none of it is a clue.
import random
import ./frame

data Disc { x: F64, y: F64, radius: F64 }

const stars: List<Disc> = scatter_stars()
const puffs: List<Disc> = heap_puffs()
const raindrops: Text = scatter_rain()

fn scatter_stars() -> List<Disc> {
  var rng = random.new(5)
  List.filled_by(90, _ => Disc {
    x: rng.float() * frame.width,
    y: rng.float() * rng.float() * 480.0,
    radius: 0.4 + rng.float() * 0.9,
  })
}

// The cloud is heaped in rows from the top down, so that each row's lit edge overlaps the last.
fn heap_puffs() -> List<Disc> {
  var rng = random.new(12), heap = List<Disc>()
  for row, spacing in [54.0, 67.0, 62.0, 58.0, 65.0] {
    for column in 0..8 {
      offset = F64(column) - 3.5
      arch = if row == 0 { offset * offset * 3.0 - 22.0 } else { 0.0 }
      heap.push(Disc {
        x: 427.0 + offset * spacing + rng.float() * 26.0,
        y: 172.0 + arch + F64(row) * 56.0 + rng.float() * 30.0,
        radius: 50.0 + rng.float() * 24.0,
      })
    }
  }

  heap
}

// Each drop is drawn twice, half the picture apart, so that the rain can fall in a loop.
fn scatter_rain() -> Text {
  var rng = random.new(3), path = ""
  for _ in 0..170 {
    (x, y, length) = (rng.below(600), rng.below(280), rng.between(8, 20))
    path.add("M{x} {y}v{length}M{x} {y + 300}v{length}")
  }

  path
}

pub view Scenery() {
  <div class="scenery" aria-hidden="true">
    <Night/>
    <div class="rain"><svg viewBox="0 0 600 600"><path d={raindrops}/></svg></div>
    <Cloud/>
    <div class="glimmer"></div>
    <Land/>
  </div>
}

view Night() {
  <svg class="night" viewBox="0 0 {frame.width} {frame.height}">
    for i, star in stars key i {
      <circle class="star" cx={star.x} cy={star.y} r={star.radius}/>
    }
    <path
      class="far-hills"
      d="M0 566 Q70 536 150 562 T330 572 T540 566 T730 556 T880 548 V660 H0Z"
    />
    <path class="near-hills" d="M0 592 Q110 570 230 590 T480 592 T700 584 T880 590 V660 H0Z"/>
  </svg>
}

view Cloud() {
  <svg class="cloud" viewBox="0 0 {frame.width} {frame.height}">
    <defs>
      <radialGradient id="puff" cx="0.42" cy="0.05" r="0.85">
        <stop offset="0" stop-color="#59608f"/>
        <stop offset="0.45" stop-color="#30355e"/>
        <stop offset="1" stop-color="#1e2143"/>
      </radialGradient>
      <radialGradient id="heart">
        <stop offset="0.45" stop-color="#181a38" stop-opacity="0.82"/>
        <stop offset="1" stop-color="#181a38" stop-opacity="0"/>
      </radialGradient>
      <filter id="billow" x="-10%" y="-10%" width="120%" height="120%">
        <feTurbulence type="fractalNoise" baseFrequency="0.022" numOctaves="4" seed="8"/>
        <feDisplacementMap in="SourceGraphic" scale="38" xChannelSelector="R" yChannelSelector="G"/>
        <feGaussianBlur stdDeviation="1.2"/>
      </filter>
    </defs>
    <g filter="url(#billow)">
      for i, puff in puffs key i {
        <circle cx={puff.x} cy={puff.y} r={puff.radius} fill="url(#puff)"/>
      }
    </g>
    <ellipse cx="440" cy="370" rx="320" ry="240" fill="url(#heart)"/>
  </svg>
}

view Land() {
  <svg class="land" viewBox="0 0 {frame.width} {frame.height}">
    <rect y={frame.ground} width={frame.width} height={frame.height - frame.ground}/>
    <path d="M146 611 v-13 l11 -9 l6 5 v-5 h3 v7 l2 2 v13Z M6 611 l8 -30 l8 30Z M17 611 l6 -20 l6 20Z"/>
    <path d="M708 611 l8 -28 l8 28Z M721 611 l6 -19 l6 19Z M856 611 l9 -33 l9 33Z"/>
    <rect class="window" x="153" y="600" width="5" height="5"/>
  </svg>
}
