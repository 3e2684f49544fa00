// A chart of the cider bottled against time, for the player and for Gran. A flat stretch in the
// middle of a stroke shows where the pulp had sealed.
import ./rules/bottles { drops_per_bottle }
import ./rules/level { ticks_per_second }
import ./rules/market { Market }
import ./rules/press { ticks_to_change }
import ./rules/round { Round }

const width = 360.0
const height = 90.0

pub view PaceChart(round: Round) {
  market = round.market
  order = market.bottle_count * drops_per_bottle

  <figure>
    <svg
      viewBox="-2 -3 364 96"
      preserveAspectRatio="none"
      role="img"
      aria-label="Cider bottled over time, by you and by Gran"
    >
      for (from, to) in round.log.strokes() key from {
        <rect
          class="stroke"
          x={across(market, from)}
          width={across(market, to - from)}
          height={height}
        />
      }
      for change in round.log.changes key change.tick {
        left = across(market, change.tick)
        span = across(market, min(ticks_to_change, round.ticks - change.tick))
        <rect class="change" x={left} width={span} height={height}/>
        <text x={left + span / 2.0} y={height - 3.0}>"{change.position + 1}"</text>
      }
      for bottle in 0..=market.bottle_count {
        y = down(market, bottle * drops_per_bottle)
        <line x2={width} y1={y} y2={y}/>
      }
      <polyline class="gran" points={path(market, market.gran_log.pace(market.gran_ticks, order))}/>
      <polyline
        class="player"
        points={path(market, round.log.pace(round.ticks, round.press.row.drops()))}
      />
    </svg>
    <figcaption>
      <span class="player">"Your cider"</span>
      <span class="gran">"Gran's"</span>
      <span class="stroke">"Pedaling"</span>
      if not round.log.changes.is_empty() { <span class="change">"Changes"</span> }
      <span class="end">"{market.opening_tick / ticks_per_second} s"</span>
    </figcaption>
  </figure>
}

fn across(market: Market, tick: Int) -> F64 { width * F64(tick) / F64(market.opening_tick) }

fn down(market: Market, drops: Int) -> F64 {
  height - height * F64(drops) / F64(market.bottle_count * drops_per_bottle)
}

fn path(market: Market, pace: [(Int, Int)]) -> Text {
  pace
    .map(((tick, drops)) => "{across(market, tick).to_fixed(1)},{down(market, drops).to_fixed(1)}")
    .join(" ")
}
