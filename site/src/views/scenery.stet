// The backdrop: the sky's colors, the far ranges, and a hill for each bar's chord.
import random
import ../rules/chord { Chord }
import ../rules/style { Landscape, Style }
import ./layout { bar_width, left_of_bar, scene_height, scene_width }

data Speck { x: F64, y: F64, size: F64 }

const stars = scatter(90)

const clouds = [
  Speck { x: 210.0, y: 70.0, size: 1.0 },
  Speck { x: 560.0, y: 262.0, size: 0.7 },
  Speck { x: 880.0, y: 225.0, size: 0.9 },
  Speck { x: 1150.0, y: 110.0, size: 1.25 },
]

fn scatter(count: Int) -> List<Speck> {
  var dice = random.new(7)
  List.filled_by(count, _ => Speck {
    x: dice.float() * scene_width,
    y: dice.float() * 290.0,
    size: 0.5 + dice.float(),
  })
}

// One stretch of a far range: it rises by `height` and comes back down, 200 units further on.
fn summit(landscape: Landscape, height: Int) -> Text {
  half = height / 2
  match landscape {
    :meadow => "c40 0 55 {-height} 100 {-height}s60 {height} 100 {height}"
    :canyon => "h25l24 {-half}l5 {-half}h80l6 {half}l26 {half}h34"
    :moor => "c50 0 95 {-height} 140 {-height}c28 0 30 {height} 60 {height}"
    :peaks => "l42 {-half}l14 9l42 {-height}l40 {height}l16 -9l46 {half}"
  }
}

fn skyline(landscape: Landscape, left: Int, base: Int, heights: [Int]) -> Text {
  "M{left} {scene_height}V{base}{heights.map(it => summit(landscape, it)).join("")}V{scene_height}z"
}

// A tree, a cactus, some standing stones or a pine, with its foot at the origin.
table landmark(landscape: Landscape) -> Str {
  :meadow => "M-1.5 4v-11a7 7 0 0 1-6-11a8 8 0 0 1 15 0a7 7 0 0 1-6 11v11z"
  :canyon => "M-2 4v-12h-3q-4 0-4-4v-6a1.7 1.7 0 0 1 3.5 0v6h3.5v-12a2 2 0 0 1 4 0v9h3.5v-5a1.7 1.7 0 0 1 3.5 0v5q0 4-4 4h-3v15z"
  :moor   => "M-9 4l1-17h-2l1-5l18 1l1 4h-2l1 17h-6l-1-17h-4l-1 17z"
  :peaks  => "M-1.5 4v-7h-8l6-9h-4l5-8h-2.5l5-10l5 10h-2.5l5 8h-4l6 9h-8v7z"
}

pub view Scenery(style: Style) {
  <svg class="scenery" viewBox="0 0 {scene_width} {scene_height}" aria-hidden="true">
    <linearGradient id="air" x2="0" y2="1">
      <stop offset="0" class="zenith"/>
      <stop offset="0.45" class="midair"/>
      <stop offset="0.8" class="horizon"/>
    </linearGradient>
    <rect width={scene_width} height={scene_height} fill="url(#air)"/>
    <g class="stars">
      for i, star in stars key i { <circle cx={star.x} cy={star.y} r={star.size}/> }
    </g>
    <g class="sun"><circle r="84" opacity="0.1"/><circle r="56" opacity="0.18"/><circle r="34"/></g>
    for i, cloud in clouds key i {
      <path
        class="cloud"
        transform="translate({cloud.x} {cloud.y}) scale({cloud.size})"
        d="M-60 14a13 13 0 0 1 6-25a23 23 0 0 1 42-12a19 19 0 0 1 33 7a15 15 0 0 1 22 9a10.5 10.5 0 0 1 2 21z"
      />
    }
    <path class="far" d={skyline(style.landscape, -90, 392, [70, 48, 84, 56, 74, 44, 88, 60])}/>
    <path class="near" d={skyline(style.landscape, -10, 420, [44, 60, 36, 54, 40, 62, 46])}/>
    for bar, chord in style.chords key bar {
      <Hill bar={bar} chord={chord} landscape={style.landscape}/>
    }
    <path class="ground" d="M0 470V450q170-8 340 4t340 0t340 2t340-6V470z"/>
  </svg>
}

// The higher a chord's root, the taller its hill. A minor chord's hill is in shadow.
view Hill(bar: Int, chord: Chord, landscape: Landscape) {
  height = 66 + 7 * chord.root
  side = if bar % 3 == 1 { -1 } else { 1 }

  <g
    class="hill"
    class.minor={chord is :d_minor | :e_minor | :a_minor}
    transform="translate({left_of_bar(bar) + bar_width / 2.0} {scene_height})"
  >
    <path class="slope" d="M-160 0C-90 0-66 {-height} 0 {-height}S90 0 160 0z"/>
    <path
      class="shade"
      d="M0 {-height}C66 {-height} 90 0 160 0H70C50-20 46 {-height} 0 {-height}z"
    />
    <path
      class="landmark"
      transform="translate({side * 46} {-height * 81 / 100})"
      d={landmark(landscape)}
    />
    if bar % 2 == 0 {
      <path
        class="landmark"
        transform="translate({side * -62} {-height * 63 / 100}) scale(0.7)"
        d={landmark(landscape)}
      />
    }
  </g>
}
