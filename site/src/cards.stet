// The cards that lie over the picture before and after a round.
import browser
import icons { Icon }
import ./button { Button, is_click, is_tap }
import ./chart { PaceChart }
import ./game
import ./input/presses
import ./names
import ./rules/lesson { lesson_of }
import ./rules/round { Outcome }
import ./rules/season

// The player may still be pedaling when the result appears, so its buttons wait for this long.
const result_wait = 1s

// While the player is riding, there's no card, so nothing can hide a cloth.
pub view Card() {
  if game.phase == :paused {
    <Paused/>
  } else if game.round.rider == :gran {
    <Demonstration/>
  } else if game.round.outcome() is some(outcome) {
    <Results outcome={outcome}/>
  } else if game.phase == :ready {
    <Briefing/>
  }
}

view Briefing() {
  live market = game.round.market

  <section class="note light" aria-label="The order">
    <p class="kicker">
      if game.market_position is some(position) {
        "Market {position + 1} of {season.plans.size}"
      } else {
        "Out of season"
      }
    </p>
    <h2>{@market.plan.name}</h2>
    <p class="order">
      "Fill {@market.bottle_count} bottles with clear cider in {game.round.seconds_left()} seconds."
    </p>
    <p>{@market.plan.advice}</p>
    <footer>
      <Button on.press={game.watch_gran()}><Icon name={icons.glasses}/>"Watch Gran do it"</Button>
    </footer>
  </section>
}

view Paused() {
  <section class="note light" aria-label="Paused">
    <p class="kicker">{game.round.market.plan.name}</p>
    <h2>"Paused"</h2>
    <p>"The press and the clock are both standing still."</p>
    <footer>
      <Button class="primary" autofocus on.press={game.toggle_pause()}>"Carry on"</Button>
    </footer>
  </section>
}

view Demonstration() {
  <section
    class="note aside light"
    class.slim={game.has_cart and game.phase != :over}
    aria-label="Gran's turn"
  >
    <p class="kicker">{game.round.market.plan.name}</p>
    if game.phase == :over {
      <h2>"“There. Easy.”"</h2>
      <p>"Gran filled the row in {names.time(game.round.ticks)}, without hurrying."</p>
    } else {
      <h2>
        if game.round.is_pedaling { "“Push…”" } else { "“…and let it breathe.”" }
      </h2>
    }
    <footer>
      <Button class="primary" autofocus on.press={game.start_over()}>"My turn"</Button>
    </footer>
  </section>
}

view Results(outcome: Outcome) {
  live row = game.round.press.row
  live stars = game.round.stars()

  <section class="note results light" aria-label="The result">
    <p class="kicker">{game.round.market.plan.name}</p>
    <h2>{names.outcome(outcome)}</h2>
    <ul>
      <Goal is_met={@stars >= 1} name="Fill the row">
        "{@row.full_count()} of {@row.bottles.size}"
      </Goal>
      <Goal is_met={@stars >= 2} name="Keep it clear">
        "{@row.clear_count()} of {@row.bottles.size}"
      </Goal>
      <Goal is_met={@stars >= 3} name="And beat Gran's {names.time(game.round.market.gran_ticks)}">
        if outcome == :filled { "{names.time(game.round.ticks)}" } else { "unfinished" }
      </Goal>
    </ul>
    if @stars > 0 and game.market_position is not none and game.has_save_failed {
      <p class="unsaved" role="alert">"This result couldn't be saved on this device."</p>
    }
    <PaceChart round={game.round}/>
    <p class="lesson">{lesson_of(game.round)}</p>
    <ResultButtons is_won={@stars > 0}/>
  </section>
}

type Choice = go_on | try_again

// These aren't `Button`s, since the claim would then cover every other one's handler too. And
// unlike those, they take the second half of a double tap, if it begins after the wait.
view ResultButtons(is_won: Bool) {
  // No button here takes the result away for a press that began before it had shown for a second.
  claim before game.set_up(_, _) {
    any presses.began_ms(_) returned some(began_ms) { began_ms >= @shown_ms + 1000.0 }
  }

  var shown_ms = window.performance.now()
  var is_waiting = true

  // This only changes their look. A press goes by its own time, since a busy page may hear it late.
  task end_wait {
    await sleep(result_wait)
    @is_waiting = false
  }

  fn counts(event: PointerEvent) -> Bool {
    began_ms = presses.began_ms(event) else return false
    began_ms >= @shown_ms + F64(result_wait.ms())
  }

  fn choose(choice: Choice, event: PointerEvent) {
    if not counts(event) { return }
    match choice {
      :go_on => game.go_to_next()
      :try_again => game.start_over()
    }
  }

  choices: List<Choice> = if is_won { [:go_on, :try_again] } else { [:try_again] }

  // A press that doesn't count mustn't move the focus either, which would change what Enter does.
  <footer on.mousedown={if not counts(event) { event.prevent_default() }}>
    for choice in choices {
      <button
        class.primary={choice == choices[0]}
        autofocus={choice == choices[0]}
        aria-disabled={@is_waiting}
        on.click={if is_click(event) { choose(choice, event) }}
        on.pointerup={if is_tap(event) { choose(choice, event) }}
      >
        match choice {
          :go_on if game.next_position is none => "Surprise mix"
          :go_on => "Next market"
          :try_again => "Try again"
        }
      </button>
    }
  </footer>
}

view Goal(is_met: Bool, name: Str, children: view()) {
  <li class.met={is_met}>
    <span class="star" role="img" aria-label={if is_met { "Star won" } else { "Star missed" }}>
      <Icon name={icons.star}/>
    </span>
    <span>{name}</span>
    <strong>children()</strong>
  </li>
}
