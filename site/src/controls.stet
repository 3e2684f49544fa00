// The buttons along the top, and the keys for those and for the layers' buttons.
import icons { Icon }
import widgets/shortcuts { Command }
import ./button { Button }
import ./game
import ./sound

pub type Action = pause | start_over | hurry | mute | mark(position: Size)

pub const tool_commands: List<Command<Action>> = [
  Command { id: Action.pause, label: "Pause, or carry on", keys: "p" },
  Command { id: Action.start_over, label: "Start over", keys: "r" },
  Command { id: Action.hurry, label: "Hurry", keys: "h" },
  Command { id: Action.mute, label: "Mute", keys: "m" },
]

// The help gives the layers' keys in a sentence, and not in four more rows.
pub const commands: List<Command<Action>> = tool_commands + [
  Command { id: Action.mark(0), label: "Mark the top layer", keys: "1" },
  Command { id: Action.mark(1), label: "Mark the second layer", keys: "2" },
  Command { id: Action.mark(2), label: "Mark the third layer", keys: "3" },
  Command { id: Action.mark(3), label: "Mark the bottom layer", keys: "4" },
]

pub fn run(chosen: Action) {
  match chosen {
    :pause => game.toggle_pause()
    :start_over => game.start_over()
    :hurry => game.toggle_hurry()
    :mute => sound.toggle()
    :mark(position) => game.toggle_mark(position)
  }
}

pub view Tools(on.markets, on.help) {
  <div class="tools">
    <Button class="ghost" aria-label="Markets" on.press={on.markets()}>
      <Icon name={icons.store}/><span class="wide-only">"Markets"</span>
    </Button>
    <Tool
      label="Pause"
      icon={icons.pause}
      data-tip-keys="P"
      is_disabled={game.phase != :running}
      on.press={run(:pause)}
    />
    <Tool label="Start over" icon={icons.rotate_ccw} data-tip-keys="R" on.press={run(:start_over)}/>
    <Tool
      label="Hurry"
      class="hurry"
      icon={icons.fast_forward}
      data-tip-keys="H"
      aria-pressed={game.is_hurried}
      on.press={run(:hurry)}
    />
    <Tool
      label="Mute"
      icon={if sound.is_muted { icons.volume_x } else { icons.volume_2 }}
      data-tip-keys="M"
      aria-pressed={sound.is_muted}
      on.press={run(:mute)}
    />
    <Tool label="How to play" icon={icons.circle_help} on.press={on.help()}/>
  </div>
}

view Tool(label: Str, icon: icons.Drawing, on.press, is_disabled: Bool = false, ...button) {
  <Button
    class="ghost icon"
    aria-label={label}
    data-tip={label}
    is_disabled={is_disabled}
    on.press={on.press()}
    ...
  >
    <Icon name={icon}/>
  </Button>
}
