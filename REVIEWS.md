# Reviews

## 2027-01-09, after Hurry (47ff658)

Three bugs, all in the page around the game. No wrong count of drops, wrong result, lost save or
panic was found.

### Bugs, worst first

**1. With every cloth burst, the coach tells the player to pedal, and never to change a layer.**

- Input: at Second Helpings, hold Space for 4.3 s, which bursts all four cloths. Rest for 3 s, and
  then hold again, as the coach says.
- Right answer: the coach doesn't urge the player on. The round is going only because of the cart,
  so until a layer is changed, pedaling can bottle nothing and only spills.
- What it did: it said "The pulp has opened up. Pedal!", and then "Squeezing. Watch the bulge." for
  the remaining 75 s, over four layers tagged "Burst". Bottled stayed at 15,884 while Spilled rose
  from 10,748 to 84,076. It never mentioned the bursts or the cart, and it's the only account of the
  stack that a screen reader announces. Wassail does the same.

**2. While one finger pedals, another's tap on Hurry does nothing.**

- Input: in a touch window of 390 by 760, at First Pressing, keep a finger on the pedal. Tap Hurry
  with a second finger, and then lift the first.
- Right answer: Hurry is on. README.md says that its button turns it on "at once", and on a phone a
  thumb is on the pedal for over half of a round. A layer's button does take a second finger.
- What it did: Hurry stayed off, both during the push and after it. Pause, Start over and Mute
  ignore such a tap too. A tap on Hurry or Pause with no other finger down works.

**3. In windows of ordinary height, a result's card opens with its heading scrolled out of sight.**

- Input: in a window of 683 by 657, which is half of a small laptop's screen, hold for 1 s at First
  Pressing and wait for the market to open.
- Right answer: the card shows "The market opened without you". README.md allows a result's card to
  scroll only in a window that's under 270 pixels high.
- What it did: the card opened scrolled down, and its heading read "without you". In a touch window
  of 568 by 667, none of the heading showed. It was also cut at 800 by 660 and 844 by 657 with a
  mouse, and at 844 by 667 and 1024 by 553 with touch.

### For the owner to decide

- In touch windows 568 to 844 wide and 320 high or less, First Pressing's opening card has to be
  scrolled to show all of "Watch Gran do it". So does Wassail's at 568 by 320. That's a small phone
  on its side, and README.md promises nothing about this card.
- An order that's impossible but counts as within reach still runs to the opening, as you've
  decided. But the coach goes on saying "Pedal!" with no hint that R is the way out. After a hold of
  3.7 s at Rag Market, that lasts for 44 s.
- Nobody has yet listened to the sounds, or played on a real phone, with a screen reader or in any
  browser but Chromium. This review didn't either.

### Tried, and found right

- 1,200 rounds over the twelve markets, with ragged frames and with Hurry and the mark switched at
  random. Each was replayed a tick at a time without Hurry, and gave the same drops and stars.
- 6,000 rounds, over the season and 600 surprise mixes, by a random rider who lets go a third of a
  second into each warning. No cloth was red for more than 0.64 s on end.
- The released site in real time, with Hurry on. The clock ran at twice the speed, the ticket's
  first case gave its drops, and the warning before a burst lasted a real second and a half.
- Two wins with storage full, and a third once there was room, which saved the best of the three. A
  lost round over a damaged record, which was left as it was.
- Double clicks on "Try again" and "Watch Gran do it" in four windows, a capital H, and keys pressed
  after the button with the focus was disabled.
- The cart, the layers' buttons, the top and the footer in 98 touch windows.
