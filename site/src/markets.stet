// The list of markets, with the player's best at each.
import icons { Icon }
import ./button { Button }
import ./game
import ./modal { Modal }
import ./names
import ./rules/market { Plan }
import ./rules/season

pub view Markets(on.close) {
  live total = season.plans.sum(plan => Int(game.records.stars_at(plan.name)))

  <Modal class="markets light" aria-label="The season" on.close={on.close()}>
    <header>
      <h2>"The season"</h2>
      <p>"{@total} of {3 * season.plans.size} stars"</p>
    </header>
    <ol>
      for position, plan in season.plans key position {
        <li>
          <Tile
            plan={plan}
            is_current={game.market_position == position}
            on.pick={
              game.go_to(position)
              on.close()
            }
          />
        </li>
      }
    </ol>
    <footer>
      <Button
        on.press={
          game.go_to_surprise()
          on.close()
        }
      >
        <Icon name={icons.dices}/>"Surprise mix"
      </Button>
      <Button on.press={on.close()}>"Close"</Button>
    </footer>
  </Modal>
}

view Tile(plan: Plan, is_current: Bool, on.pick) {
  live stars = game.records.stars_at(plan.name)

  <Button class="plain tile" aria-current={is_current} autofocus={is_current} on.press={on.pick()}>
    <span class="layers" aria-hidden="true">
      for i, recipe in plan.stack key i { <span class="apple-{recipe.apple.name}"></span> }
    </span>
    <strong>{plan.name}</strong>
    <span class="stars" role="img" aria-label="{@stars} of 3 stars">
      for star in 1..=3 {
        if star <= @stars { <span class="won">"★"</span> } else { <span>"☆"</span> }
      }
    </span>
    <small>
      if game.records.best.get(plan.name) is some(best) {
        "{names.time(best.ticks)}"
      } else {
        "Not filled yet"
      }
    </small>
  </Button>
}
