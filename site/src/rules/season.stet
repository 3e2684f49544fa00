// The markets of the season, in the order that teaches their apples best.
import random
import ./apples { Apple }
import ./layer { Recipe }
import ./market { Plan }

const pippin = Recipe { apple: :pippin }
const russet = Recipe { apple: :russet }
const bramley = Recipe { apple: :bramley }
const mcintosh = Recipe { apple: :mcintosh }
const windfall = Recipe { apple: :windfall }
const crab = Recipe { apple: :crab }

fn patched(recipe: Recipe) -> Recipe { Recipe { ..recipe, weave: :patched } }

pub const plans: List<Plan> = [
  Plan {
    name: "First Pressing",
    advice: "Pedal until the layers bulge near their pegs. Then let go, and wait for the dark edges to fade.",
    stack: [pippin, pippin, pippin],
    seconds: 30,
    allowance: 170,
  },
  Plan {
    name: "Russet Fair",
    advice: "Russets are firm and slow to pack. Lean on them, with long strokes.",
    stack: [russet, russet, russet, russet],
    seconds: 42,
    allowance: 145,
  },
  Plan {
    name: "Bramley Bridge",
    advice: "Bramleys are full of juice, and swell early. The fattest layer sets the pace.",
    stack: [pippin, bramley, pippin, bramley],
    seconds: 40,
    allowance: 135,
  },
  Plan {
    name: "Soft Saturday",
    advice: "McIntosh seals in a moment, and opens again as fast. Take quick little sips.",
    stack: [mcintosh, mcintosh, mcintosh, mcintosh],
    seconds: 43,
    allowance: 130,
  },
  Plan {
    name: "Rag Market",
    advice: "We ran out of good cloth. A patched one has its pegs closer in, so keep an eye on it.",
    stack: [russet, pippin, patched(pippin), russet],
    seconds: 42,
    allowance: 125,
  },
  Plan {
    name: "After the Gale",
    advice: "Windfalls gush, and then they sulk. Rest for longer than feels right.",
    stack: [windfall, windfall, windfall, windfall],
    seconds: 46,
    allowance: 125,
  },
  Plan {
    name: "Hedgerow Wake",
    advice: "Crab apples want all your weight, but the Bramley can't take it until it has drained.",
    stack: [crab, crab, bramley, crab, crab],
    seconds: 48,
    allowance: 120,
  },
  Plan {
    name: "Harvest Home",
    advice: "Everything that's left in the orchard. Each layer wants something else, so read the stack.",
    stack: [russet, mcintosh, patched(crab), windfall, bramley],
    seconds: 52,
    allowance: 115,
  },
  Plan {
    name: "Second Helpings",
    advice: "The cart has fresh layers. Mark a tired one by its button, and rest to change it. Its juice spills.",
    stack: [pippin, pippin, pippin, pippin],
    cart: [pippin, pippin, pippin],
    seconds: 60,
    allowance: 140,
  },
  Plan {
    name: "Barrow Fair",
    advice: "That patched Windfall holds the others back. Take what it has, and be rid of it.",
    stack: [russet, crab, patched(windfall), russet],
    cart: [russet, crab, russet],
    seconds: 70,
    allowance: 120,
  },
  Plan {
    name: "First Frost",
    advice: "Every change brings another apple, and another rhythm. Look at what's coming.",
    stack: [pippin, crab, patched(mcintosh), bramley],
    cart: [windfall, russet, bramley],
    seconds: 60,
    allowance: 120,
  },
  Plan {
    name: "Wassail",
    advice: "The first on the cart is a fat Bramley in a patched cloth. Choose your moment for it.",
    stack: [crab, windfall, russet, mcintosh],
    cart: [patched(bramley), mcintosh, russet, pippin],
    seconds: 62,
    allowance: 115,
  },
]

// A mix that nobody has pressed before. The same seed always gives the same one.
pub fn surprise(seed: Int) -> Plan {
  var rng = random.new(seed)
  var stack = List<Recipe>()
  for _ in 0..4 + rng.below(2) {
    recipe = Recipe { apple: Apple.all[rng.below(Apple.all.size)] }
    stack.push(if rng.below(5) == 0 { patched(recipe) } else { recipe })
  }

  advice = "Whatever the neighbors left at the gate. Watch which layer swells first."
  Plan { name: "Surprise Mix", advice, stack, seconds: 45, allowance: 125 }
}
