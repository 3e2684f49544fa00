# Reviews

The five bugs below have since been fixed, and README.md gives the other points' rules and limits.

## 2027-01-09, after Hurry (47ff658)

Three bugs, all in the page around the game. No wrong count of drops, wrong result, lost save or
panic was found.

### Bugs, worst first

**1. With every cloth burst, the coach tells the player to pedal, and never to change a layer.**

- Input: at Second Helpings, hold Space for 4.3 s, which bursts all four cloths. Rest for 3 s, and
  then hold again, as the coach says.
- Right answer: the coach doesn't urge the player on. The round is going only because of the cart,
  so until a layer is changed, pedaling can bottle nothing and only spills.
- What it did: it said "The pulp has opened up. Pedal!", and then "Squeezing. Watch the bulge." for
  the remaining 75 s, over four layers tagged "Burst". Bottled stayed at 15,884 while Spilled rose
  from 10,748 to 84,076. It never mentioned the bursts or the cart, and it's the only account of the
  stack that a screen reader announces. Wassail does the same.

**2. While one finger pedals, another's tap on Hurry does nothing.**

- Input: in a touch window of 390 by 760, at First Pressing, keep a finger on the pedal. Tap Hurry
  with a second finger, and then lift the first.
- Right answer: Hurry is on. README.md says that its button turns it on "at once", and on a phone a
  thumb is on the pedal for over half of a round. A layer's button does take a second finger.
- What it did: Hurry stayed off, both during the push and after it. Pause, Start over and Mute
  ignore such a tap too. A tap on Hurry or Pause with no other finger down works.

**3. In windows of ordinary height, a result's card opens with its heading scrolled out of sight.**

- Input: in a window of 683 by 657, which is half of a small laptop's screen, hold for 1 s at First
  Pressing and wait for the market to open.
- Right answer: the card shows "The market opened without you". README.md allows a result's card to
  scroll only in a window that's under 270 pixels high.
- What it did: the card opened scrolled down, and its heading read "without you". In a touch window
  of 568 by 667, none of the heading showed. It was also cut at 800 by 660 and 844 by 657 with a
  mouse, and at 844 by 667 and 1024 by 553 with touch.

### For the owner to decide

- In touch windows 568 to 844 wide and 320 high or less, First Pressing's opening card has to be
  scrolled to show all of "Watch Gran do it". So does Wassail's at 568 by 320. That's a small phone
  on its side, and README.md promises nothing about this card.
- An order that's impossible but counts as within reach still runs to the opening, as you've
  decided. But the coach goes on saying "Pedal!" with no hint that R is the way out. After a hold of
  3.7 s at Rag Market, that lasts for 44 s.
- Nobody has yet listened to the sounds, or played on a real phone, with a screen reader or in any
  browser but Chromium. This review didn't either.

### Tried, and found right

- 1,200 rounds over the twelve markets, with ragged frames and with Hurry and the mark switched at
  random. Each was replayed a tick at a time without Hurry, and gave the same drops and stars.
- 6,000 rounds, over the season and 600 surprise mixes, by a random rider who lets go a third of a
  second into each warning. No cloth was red for more than 0.64 s on end.
- The released site in real time, with Hurry on. The clock ran at twice the speed, the ticket's
  first case gave its drops, and the warning before a burst lasted a real second and a half.
- Two wins with storage full, and a third once there was room, which saved the best of the three. A
  lost round over a damaged record, which was left as it was.
- Double clicks on "Try again" and "Watch Gran do it" in four windows, a capital H, and keys pressed
  after the button with the focus was disabled.
- The cart, the layers' buttons, the top and the footer in 98 touch windows.

## 2027-01-09, a second look (8ce39d3)

Two more bugs, both in what the page tells the player. The code is as it was, so the three above are
still open. No wrong count of drops, wrong result, lost save or panic was found.

### Bugs, worst first

**4. A player who loses by throwing out full layers is never told so, and may be told to change
more.**

- Input: at Second Helpings, tap Space to start the clock. Press 1, wait for that change to end, and
  press 2. That spills 50,000 drops. Then hold for 2.3 s and rest for 2 s, by the round's clock,
  until the market opens. No cloth bursts.
- Right answer: the lesson tells of the waste. README.md says that it "tells of a layer that was
  thrown out too soon", and the game has a sentence for it: "What's left in a layer is spilled when
  it's changed. Press it drier first."
- What it did: with 6 of 8 bottles, it said "Tired pulp gives little. Change it for a fresh layer."
  With layer 3 thrown out as well, and 75,000 spilled, it said "Push until the edges go dark, and
  rest until they fade. Both halves count."
- The right sentence appeared in none of seven such rounds, over all four markets with a cart. In
  one, layers 3, 1 and 4 went at the start of Barrow Fair, which left 84,000 drops for an order of
  80,000, and so made it impossible.

**5. In a high-contrast theme, the list of markets shows three stars at markets that have none.**

- Input: with nothing saved, turn on forced colors, as Windows' contrast themes do, and open
  Markets. This was emulated in Chromium, in a light theme and a dark one.
- Right answer: a star that's been won looks different from one that hasn't, as it does on a
  result's card in the same themes. Every market's name can be read.
- What it did: under "0 of 36 stars", each of the other eleven markets showed three solid stars, in
  the same color as its name. In the light theme, the current market's name was white on cream, and
  all but invisible.

### For the owner to decide

- README.md says that throwing out too much loses the round two seconds later. Without a burst, no
  market allows that. The worst choice of full layers leaves 100,000, 84,000, 98,000 and 90,000
  drops at the four markets, each for an order of 80,000. So such a round always runs to the opening.
- A player who taps once at Second Helpings and then waits is also told "Tired pulp gives little",
  beside four layers at 100%.
- A steady load of 15.5% to 19% fills First Pressing for two stars, in as little as 32.40 s.
  README.md says that no steady load that was tried fills an order, and its test goes in steps of
  10%. This took a rider who decides at every tick, and none of 99 fixed rates of tapping did it.
- The keys go by the character that's typed. With a Russian layout H and P do nothing, and with a
  French one the top row marks a layer only with Shift. The buttons still work.
- Enter stops working the pedal after a pause by P, or a click on Hurry, since the focus has moved.
  After that click it switches Hurry. Space is unaffected.
- If the right mouse button goes down during a push, the pedal stays down until both are let go.

### Tried, and found right

These were on the built site in Chromium, but for the last, which was on the rules alone.

- The ticket's cases 3 and 4 in real time, which gave their drops exactly, and case 6's pause and
  clock.
- Seven minutes of random keys, markets and window sizes, with the processor slowed by up to 20
  times. The drops added up in each of 10,911 frames. Each of 79 bursts followed at least 1.44 real
  seconds of "LET GO!" on its own layer, and no Web Audio note began while the game was muted.
- Double clicks or taps on "Next market", Markets, How to play, Surprise mix and all twelve tiles,
  in seven windows.
- Enter repeating while a dialog opens, Space held while the buttons along the top are clicked, a
  canceled touch, and a phone turned in the middle of a push.
- A browser that refuses all storage, where the game plays and a win's card says that it wasn't
  saved. Dark mode. Text of 20 and 24 pixels, where the buttons along the top still fit in 320.
- Steady loads in steps of 1% at the other eleven markets, and of 5% from 20% up at 150 surprise
  mixes. None filled an order.
