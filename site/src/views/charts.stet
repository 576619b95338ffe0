// The clerk's drawings: a map of the ways to judge, each order's miss against each feature, and
// each figure from board to board.
import ../findings
import ../rules/history { Record }
import ../rules/look { Feature, Level }
import ../rules/reading { Effect, Reading, miss }
import ../rules/tally { Tally }
import ../rules/verdict { Judge, verdict_on }

// The map reaches a little past the five judges. Coverage is to the right, and crowding is up.
fn map_x(grain: F64) -> F64 { -130.0 * grain.clamp(-1.45, 1.45) }

fn map_y(spread: F64) -> F64 { -130.0 * spread.clamp(-1.35, 1.35) }

// Someone who isn't looking shows no distortion, and the map has no direction for the square, so
// either one's mark would land on number.
table Placing   | caption: Str {
  marked        | "The box around you is the margin of error."
  by_the_square | "The map has no place for the square, so it has no mark for you."
  unjudged      | "The clerk can’t place you among them."
}

fn placing_of(reading: Reading) -> Placing {
  judge = verdict_on(reading).judge() else return :unjudged
  if judge.goes_by_square() { :by_the_square } else { :marked }
}

pub view JudgeMap(reading: Reading) {
  live placing = placing_of(reading)
  live has_mark = @placing == :marked
  live mark = if @has_mark { area_of_mark(reading.grain, reading.spread) } else { none }

  <svg
    class="map"
    viewBox="-195 -220 390 415"
    role="img"
    aria-label={if @has_mark { "You, among five ways to judge" } else { "Five ways to judge" }}
  >
    <path class="border" d="M-65-65L-185-185M65-65L185-185M65 65L185 185M-65 65L-185 185"/>
    <rect class="home" x="-65" y="-65" width="130" height="130"/>
    for judge in Judge.all { <Landmark judge={judge} mark={@mark}/> }
    if @has_mark {
      <PlayerMark grain={reading.grain} spread={reading.spread}/>
    }

    // The names come last, so that a wide margin lies under them.
    for judge in Judge.all if not judge.goes_by_square() {
      <Name judge={judge} mark={@mark}/>
    }
  </svg>
  <small>"Each judge would call the two heaps equal. {@placing.caption}"</small>
}

view PlayerMark(grain: Effect, spread: Effect) {
  (left, right) = (map_x(grain.size + grain.margin), map_x(grain.size - grain.margin))
  (top, bottom) = (map_y(spread.size + spread.margin), map_y(spread.size - spread.margin))

  <rect class="margin" x={left} y={top} width={right - left} height={bottom - top} rx="5"/>
  <circle class="you" cx={map_x(grain.size)} cy={map_y(spread.size)} r="6"/>
  <text class="your-name" x={map_x(grain.size)} y={label_y(spread)}>"You"</text>
}

// The label goes above the margin, unless that's so wide that the mark could reach from one of a
// name's two places to the other.
fn label_y(spread: Effect) -> F64 { map_y(spread.size + min(spread.margin, 0.18)) - 6.0 }

view Landmark(judge: Judge, mark: MarkArea?) {
  (left, right) = look_alikes(judge) else return
  (x, y) = (map_x(judge.grain), map_y(judge.spread))
  heaps_y = layout_of(judge, mark).heaps_y

  <g class="landmark {judge.name}">
    <circle cx={x} cy={y} r="3"/>
    <MiniSquare heap={left} x={x - 27.0} y={heaps_y}/>
    <text x={x} y={heaps_y + 4.0}>"="</text>
    <MiniSquare heap={right} x={x + 27.0} y={heaps_y}/>
  </g>
}

// What the player's dot and its label cover, about the line `x`.
data MarkArea { x: F64, top: F64, bottom: F64 }

const half_mark_width = 18.0
const half_name_width = 62.0

fn area_of_mark(grain: Effect, spread: Effect) -> MarkArea {
  MarkArea { x: map_x(grain.size), top: label_y(spread) - 16.0, bottom: map_y(spread.size) + 7.0 }
}

// Where a judge's name goes, and how high its heaps are.
data Layout { x: F64, y: F64, heaps_y: F64 }

// Names keep away from the lines between the marks, which is where most players land. If one lands
// on a name all the same, it moves within its region: aside where that's wide enough, and otherwise
// to the top, where its heaps make way.
fn layout_of(judge: Judge, mark: MarkArea?) -> Layout {
  x = map_x(judge.grain)
  y = map_y(judge.spread) + (if judge == :crowding { -75.0 } else { 44.0 })
  usual = Layout { x, y, heaps_y: map_y(judge.spread) - 33.0 }
  player = mark else return usual
  clearance = half_mark_width + half_name_width
  if (player.x - x).abs() >= clearance or player.bottom < y - 18.0 or player.top > y + 20.0 {
    return usual
  }

  if judge.spread == 0.0 {
    Layout { x, y: -48.0, heaps_y: -9.0 }
  } else {
    Layout { ..usual, x: if player.x > 0.0 { -clearance } else { clearance } }
  }
}

view Name(judge: Judge, mark: MarkArea?) {
  Layout { x, y, .. } = layout_of(judge, mark)

  <text class="name" x={x} y={y}>{judge.title}</text>
  <text class="motto" x={x} y={y + 15.0}>{findings.motto(judge)}</text>
}

data Sketch { count: Int, length: F64 = 2.4, radius: F64 = 15.5 }

// Two heaps that this judge would call equal, if the map has a place for the judge.
table look_alikes(judge: Judge) -> (Sketch, Sketch)? {
  :number   => (Sketch { count: 7 }, Sketch { count: 7, length: 3.6, radius: 12.0 })
  :coverage => (Sketch { count: 12 }, Sketch { count: 6, length: 3.6 })
  :crowding => (Sketch { count: 12 }, Sketch { count: 6, radius: 9.5 })
  :fineness => (Sketch { count: 6 }, Sketch { count: 12, length: 3.6 })
  :breadth  => (Sketch { count: 6 }, Sketch { count: 12, radius: 10.5 })
  else      => none
}

// The grains are set out as a sunflower's seeds are, which spaces any number of them evenly.
view MiniSquare(heap: Sketch, x: F64, y: F64) {
  <g class="heap" transform="translate({x} {y})">
    <rect x="-19" y="-19" width="38" height="38" rx="2"/>
    for i in 0..heap.count {
      out = heap.radius * ((F64(i) + 0.5) / F64(heap.count)).sqrt()
      <ellipse
        cy={out}
        rx={heap.length}
        ry={heap.length * 0.38}
        transform="rotate({F64(i) * 137.5})"
      />
    }
  </g>
}

fn column_x(level: Level) -> F64 { 178.0 + 82.0 * F64(level.step) }

// All three plots share one scale, which runs from half to double unless a miss is worse than that.
pub view MissPlot(feature: Feature, reading: Reading, tallies: [Tally]) {
  reach = tallies.map(tally => miss(tally).abs()).max() else 0.0
  unit = 72.0 / max(1.0, reach)
  slope = reading.effect(feature).size

  <svg
    class="plot"
    viewBox="0 -84 300 190"
    role="img"
    aria-label="Each order’s miss, by {feature.name}"
  >
    for doublings, label in ["half", "right", "double"] key doublings {
      y = unit * F64(1 - doublings)
      <line class="border" x1="52" x2="300" y1={y} y2={y}/>
      <text class="tick" x="44" y={y + 4.0}>{label}</text>
    }
    for position, tally in tallies key position {
      // The dots are nudged sideways so that equal misses don't hide each other.
      x = column_x(tally.order.look.level(feature)) + F64(position * 7 % 17 - 8) * 2.4
      <circle class="order" cx={x} cy={-unit * miss(tally)} r="2.6"/>
    }
    <line
      class="fit"
      x1={column_x(:low)}
      y1={-unit * (reading.bias - slope)}
      x2={column_x(:high)}
      y2={-unit * (reading.bias + slope)}
    />
    for level in Level.all {
      <text x={column_x(level)} y="100">{level_name(feature, level)}</text>
    }
  </svg>
}

table level_name(feature: Feature, level: Level) -> Str {
  _       | :middle => "the same"
  :grain  | :low    => "shorter"
  :grain  | :high   => "longer"
  :spread | :low    => "tighter"
  :spread | :high   => "wider"
  :square | :low    => "smaller"
  :square | :high   => "larger"
}

// How far a trend's scale may reach each way, in doublings: +25%, +50%, +100%, +300% or +700%.
const trend_reaches = [0.3219, 0.585, 1.0, 2.0, 3.0]

fn reach_for(ends: [F64]) -> F64 {
  farthest = ends.max() else 0.0
  trend_reaches.first_where(reach => reach >= farthest) else farthest
}

fn trend_x(position: Int, count: Int) -> F64 { 56.0 + 236.0 * (F64(position) + 0.5) / F64(count) }

// One figure and its range, from the oldest board to the newest. All three share one scale.
pub view TrendPlot(feature: Feature, records: [Record]) {
  effects = records.flat_map(record => Feature.all.map(other => record.reading.effect(other)))
  top = reach_for(effects.map(effect => effect.size + effect.margin))
  bottom = -reach_for(effects.map(effect => effect.margin - effect.size))
  unit = 180.0 / (top - bottom)
  width = (190.0 / F64(records.size)).clamp(1.0, 10.0)

  // Some of the boards are numbered, counting back from the newest.
  label_step = records.size.ceil_div(6)
  judged = List
    .filled_by(records.size, position => position)
    .filter(position => records[position].is_judged())
  corners = judged.map(position => {
    "{trend_x(position, records.size)},{-unit * records[position].reading.effect(feature).size}"
  })

  <svg
    class="trend"
    viewBox="0 {-unit * top - 14.0} 300 222"
    role="img"
    aria-label="{findings.title(feature)} and its range, from board to board"
  >
    for i, doublings in [bottom, 0.0, top] key i {
      y = -unit * doublings
      <line class="border" x1="52" x2="300" y1={y} y2={y}/>
      <text class="tick" x="44" y={y + 4.0}>{findings.percent_of(doublings)}</text>
    }
    <polyline class="course" points={corners.join(" ")}/>
    for position, record in records key record.entry.number {
      effect = record.reading.effect(feature)
      x = trend_x(position, records.size)
      <g class="board" class.unjudged={not record.is_judged()}>
        <line
          x1={x}
          x2={x}
          y1={-unit * (effect.size + effect.margin)}
          y2={-unit * (effect.size - effect.margin)}
          stroke-width={width}
        />
        <circle cx={x} cy={-unit * effect.size} r={max(1.0, 0.3 * width)}/>
      </g>
      if (records.size - 1 - position) % label_step == 0 {
        <text class="board-number" x={x} y={20.0 - unit * bottom}>"{record.entry.number}"</text>
      }
    }
  </svg>
}
