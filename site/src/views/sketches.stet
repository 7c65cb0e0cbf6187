// A drawing of each thing, as it stands in the truck. It's two units wide for each cubic foot, so
// the load is drawn to scale, and its floor is at `sketch_height`.
import ../game
import ../rules/junk { Thing }
import ./pins { tone_of }

pub const units_a_cubic_foot = 2
pub const sketch_height = 160

// Three SVG paths, which are drawn in this order: a pale fill, a strong fill, and bare lines.
data Paths { pale: Text, strong: Text = "", lines: Text = "" }

fn box(x: Int, y: Int, width: Int, height: Int) -> Text { "M{x} {y}h{width}v{height}h{-width}z" }

fn pad(x: Int, y: Int, width: Int, height: Int) -> Text {
  (across, down) = (width - 12, height - 12)
  "M{x + 6} {y}h{across}q6 0 6 6v{down}q0 6 -6 6h{-across}q-6 0 -6 -6v{-down}q0 -6 6 -6z"
}

fn disc(x: Int, y: Int, r: Int) -> Text {
  "M{x - r} {y}a{r} {r} 0 0 1 {2 * r} 0a{r} {r} 0 0 1 {-2 * r} 0z"
}

fn bag(floor: Int) -> Text {
  "M9 {floor}c-10 -10 -6 -30 8 -35l-4 -7h14l-4 7c14 5 18 25 8 35z"
}

fn bucket(floor: Int) -> Text { "M6 {floor}l-3 -26h24l-3 26z" }

fn bricks(top: Int) -> Text { "M4 {top}l2 -9l8 3l3 -6l9 4v8z" }

fn chair(seat: Int) -> Text { "M6 {seat + 40}v-84h6v38h32v46h-6v-39h-26v39z" }

fn repeated(from: Int, to: Int, step: Int, shape: fn(Int) -> Text) -> Text {
  List.filled_by((to - from) / step + 1, i => shape(from + i * step)).join("")
}

// A sofa rides on its end.
fn sofa_on_end(lines: Str) -> Paths {
  Paths {
    pale: pad(4, 14, 30, 140) + pad(34, 30, 36, 54) + pad(34, 84, 36, 54) + box(70, 24, 16, 120),
    strong: pad(18, 8, 70, 22) + pad(18, 138, 70, 22) + box(88, 14, 8, 8) + box(88, 146, 8, 8),
    lines,
  }
}

table paths_of(thing: Thing) -> Paths {
  :bags     => Paths { pale: bag(160) + bag(80), strong: bag(120), lines: "M13 152q-3 -8 2 -15M13 72q-3 -8 2 -15" }
  :boxes    => Paths {
    pale: box(3, 114, 54, 46) + box(8, 74, 46, 40) + "M5 74l2 -34l40 -3l3 37z",
    strong: box(25, 114, 10, 16) + box(26, 74, 10, 14) + "M3 160v-12q12 -8 24 0t30 -2v14z",
    lines: "M7 40l-4 -12M47 37l9 -10",
  }
  :mattress => Paths {
    pale: pad(7, 10, 36, 150),
    strong: repeated(32, 140, 27, y => disc(25, y, 2)),
    lines: "M14 12v146M36 12v146",
  }
  :carpet   => Paths {
    pale: box(3, 26, 17, 134) + disc(11, 26, 9),
    strong: box(20, 50, 17, 110) + disc(28, 50, 9),
    lines: disc(11, 26, 3) + disc(28, 50, 3) + "M3 70h17M3 125h17M20 90h17M20 135h17",
  }
  :couch    => sofa_on_end("M44 44l9 8l-7 6l11 9M44 100h16v18h-16zM41 109h22M12 70l9 9l-7 8")
  :lumber   => Paths {
    pale: "M3 160v-140l11 -8v148zM25 160v-128l5 5l6 -9v132z",
    strong: "M14 160v-112h11v112zM36 160v-90l11 7v83z",
    lines: "M8 50v30M31 90v40M36 45h7M43 42v6",
  }
  :drywall  => Paths {
    pale: "M3 160v-132l8 7l7 -11l9 9v127z",
    strong: "M19 160v-92l7 -9l5 12l6 -5v94z",
    lines: "M8 70l6 10l-5 9l5 12",
  }
  :rubble   => Paths {
    pale: repeated(84, 160, 38, bucket),
    strong: repeated(58, 134, 38, bricks),
    lines: repeated(65, 141, 38, y => "M4 {y}h22"),
  }
  :pipes    => Paths {
    pale: "M4 160v-138h20v7h-13v131z",
    strong: box(13, 52, 6, 108) + box(21, 80, 6, 80) + box(2, 90, 11, 6),
  }
  :ladder   => Paths {
    pale: "M3 160v-100l4 -46h4l-4 46v100zM21 160v-100l4 -46h4l-4 46v100z",
    strong: repeated(64, 144, 20, y => box(7, y, 14, 4)) + box(9, 44, 13, 4) + box(10, 24, 14, 4),
  }
  :cabinet  => Paths {
    pale: box(3, 48, 34, 112),
    strong: repeated(62, 143, 27, y => box(14, y, 12, 4)),
    lines: repeated(52, 133, 27, y => box(7, y, 26, 24)),
  }
  :bathtub  => Paths {
    pale: "M12 18h14q30 0 30 34v70q0 34 -30 34h-14z",
    strong: pad(3, 12, 12, 148) + "M55 42l11 -4v12l-10 3zM56 120l10 3v12l-11 -4z",
    lines: "M44 58v58",
  }
  :fridge   => Paths {
    pale: pad(5, 12, 70, 148),
    strong: box(13, 34, 5, 20) + box(13, 70, 5, 34) + box(5, 150, 70, 10) + disc(56, 82, 4),
    lines: "M5 62h70" + box(46, 82, 18, 22),
  }
  :washer   => Paths {
    pale: pad(3, 20, 64, 70) + pad(3, 90, 64, 70),
    strong: disc(35, 62, 19) + disc(35, 132, 19) + disc(56, 28, 3) + disc(56, 98, 3),
    lines: "M3 36h64M3 106h64" + disc(35, 62, 12) + disc(35, 132, 12),
  }
  :heater   => Paths {
    pale: "M5 160v-116q0 -14 20 -14t20 14v116z",
    strong: box(13, 16, 5, 16) + box(32, 16, 5, 16) + box(17, 122, 16, 20),
    lines: "M5 50h40M5 150h40" + disc(25, 80, 6),
  }
  :sofa     => sofa_on_end(repeated(45, 123, 26, y => disc(18, y, 1)))
  :wardrobe => Paths {
    pale: box(7, 18, 76, 134),
    strong: box(3, 8, 84, 10)
      + box(9, 152, 9, 8)
      + box(72, 152, 9, 8)
      + disc(40, 90, 2)
      + disc(50, 90, 2),
    lines: "M45 18v134" + box(14, 28, 21, 112) + box(55, 28, 21, 112),
  }
  :dresser  => Paths {
    pale: box(5, 72, 60, 80) + disc(35, 42, 23),
    strong: box(2, 66, 66, 7)
      + box(8, 152, 7, 8)
      + box(55, 152, 7, 8)
      + repeated(86, 138, 26, y => disc(35, y, 3)),
    lines: "M5 99h60M5 125h60M27 46l12 -13M33 51l8 -9" + disc(35, 42, 18),
  }
  :bookcase => Paths {
    pale: box(4, 20, 52, 140),
    strong: box(10, 32, 7, 23)
      + box(17, 36, 6, 19)
      + box(42, 68, 8, 22)
      + box(12, 118, 24, 7)
      + box(10, 136, 7, 24),
    lines: repeated(55, 125, 35, y => "M4 {y}h52"),
  }
  :chairs   => Paths { pale: chair(120) + chair(72), strong: chair(96) }
  :lamp     => Paths {
    pale: "M2 58l6 -32h14l6 32z",
    strong: box(13, 58, 4, 95) + "M4 160q0 -8 11 -8t11 8z",
    lines: "M22 58v14",
  }
  :tvs      => Paths {
    pale: box(2, 118, 46, 42) + box(4, 80, 42, 38) + box(8, 50, 34, 30),
    strong: pad(7, 124, 30, 29) + pad(9, 86, 27, 25) + pad(12, 55, 22, 20),
    lines: "M13 28l12 22l13 -25M42 128v8M41 90v7",
  }
  :speakers => Paths {
    pale: box(4, 104, 32, 56) + box(4, 48, 32, 56),
    strong: disc(20, 141, 11) + disc(20, 117, 5) + disc(20, 85, 11) + disc(20, 61, 5),
    lines: disc(20, 141, 4) + disc(20, 85, 4),
  }
}

pub fn width_of(thing: Thing) -> Int { thing.volume * units_a_cubic_foot }

// It has the color of the site that pays best for it, and is gray if none takes it.
pub view Sketch(thing: Thing) {
  live paths = paths_of(thing)
  live best = game.day.town.best_site(thing)

  <g class="sketch {if @best is some(site) { tone_of(:site(site)) } else { "tone-refused" }}">
    <path class="pale" d={@paths.pale}/>
    <path class="strong" d={@paths.strong}/>
    <path d={@paths.lines}/>
  </g>
}

pub view Thumbnail(thing: Thing) {
  <svg class="thumbnail" viewBox="0 0 {width_of(thing)} {sketch_height}" aria-hidden="true">
    <Sketch thing={thing}/>
  </svg>
}
