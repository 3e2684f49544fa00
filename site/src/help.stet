// How to read the stack, and the keys.
import icons { Icon }
import widgets/shortcuts
import ./button { Button }
import ./controls
import ./modal { Modal }

pub view Help(on.close) {
  <Modal class="help light" aria-label="How to play" on.close={on.close()}>
    // With the focus on the button, a small window would open at the last lines.
    <h2 tabindex="-1" autofocus>"Reading the stack"</h2>
    <p>
      "Hold Space, the button or the picture to pedal, and let go to rest. Fill every bottle before the market opens."
    </p>
    <ul>
      <Sign look="open" name="Light edges.">
        "The pulp is open, and a squeeze will get juice out."
      </Sign>
      <Sign look="sealed" name="Dark edges.">
        "The pulp is packed tight, and the juice is trapped. Rest, and it seeps outward as the edges fade."
      </Sign>
      <Sign look="tearing" name="Red, and past its pegs.">
        "Half a second of this clouds a bottle. A second and a half on end bursts the cloth."
      </Sign>
      <Sign look="marked" name="Marked in blue.">
        "The last four markets have a cart of fresh layers. As you ride, mark a layer by its button or by keys 1 to 4. Once the load is off, it's changed for the next in the cart. That takes two seconds, and spills all the juice that's left in it."
      </Sign>
    </ul>
    <p class="hurry">
      <Icon name={icons.fast_forward}/>
      <strong>" Hurry"</strong>
      ", along the top, plays a round at twice the speed, except while a cloth is red. Times go by the round's clock, so a hurried win counts like any other."
    </p>
    <div class="keys"><shortcuts.Sheet commands={controls.tool_commands}/></div>
    <footer><Button class="primary" on.press={on.close()}>"Got it"</Button></footer>
  </Modal>
}

view Sign(look: Literal, name: Str, children: view()) {
  <li>
    <span class="picture" aria-hidden="true"><span class={look}></span></span>
    <span><strong>"{name} "</strong>children()</span>
  </li>
}
