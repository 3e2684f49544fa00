// The figures that are shown round the picture.
import ./coach
import ./game

// Where every drop is. The three figures always add up to the same total.
pub view Ledger() {
  live in_pulp = game.round.press.drops_in_pulp()
  live bottled = game.round.press.row.drops()
  live spilled = game.round.press.spilled

  <section class="ledger" aria-label="Drops of juice">
    <dl>
      <div class="in-pulp"><dt>"In the pulp"</dt><dd>{@in_pulp.with_commas()}</dd></div>
      <div class="bottled"><dt>"Bottled"</dt><dd>{@bottled.with_commas()}</dd></div>
      <div class="spilled"><dt>"Spilled"</dt><dd>{@spilled.with_commas()}</dd></div>
      <div><dt>"All drops"</dt><dd>{game.round.press.starting_drops.with_commas()}</dd></div>
    </dl>
    <div class="shares" aria-hidden="true">
      <span class="in-pulp" style.flex-grow={@in_pulp}></span>
      <span class="bottled" style.flex-grow={@bottled}></span>
      <span class="spilled" style.flex-grow={@spilled}></span>
    </div>
  </section>
}

pub view Progress() {
  live seconds = game.round.seconds_left()
  live is_filled = game.round.outcome() == :filled

  <dl class="progress">
    <div>
      <dt>"Bottles"</dt>
      <dd>"{game.round.press.row.full_count()} of {game.round.market.bottle_count}"</dd>
    </div>
    <div class.urgent={@seconds <= 10 and not @is_filled}>
      <dt>
        if @is_filled { "Time to spare" } else { "Market opens in" }
      </dt>
      <dd>"{@seconds} s"</dd>
    </div>
  </dl>
}

pub view Coach() {
  <p
    class="coach"
    class.urgent={game.phase == :running and game.round.press.is_tearing()}
    role="status"
  >
    match game.phase {
      :ready => "Hold Space or the button to pedal. Let go to rest."
      :running => "{coach.remark(game.round.press, game.round.is_pedaling)}"
      :paused => "Paused."
      :over if game.round.rider == :gran => "Now you try."
      :over => "{game.round.stars()} of 3 stars."
    }
  </p>
}
