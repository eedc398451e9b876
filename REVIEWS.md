# Reviews

## 2027-01-09, at 470a7dc

Three small bugs, all in the layout on a phone. I found none in the lake's rules.

### Bugs

Each was seen in Chromium on `?lake=7`, with reduced motion and a touch screen (in a test,
`tab.add_touch_screen()` before the visit).

1. **On a 360 by 700 phone, the panels cover more than 40% of the screen.**
   - Input: choose Watch, tap the middle of the window, and then choose Stir or Seed.
   - Right answer: less than 40%, "whichever tool is chosen", as README.md says.
   - What it did: 41.4%, measured as the page's own test does. The ledger is 344 by 103, the card
     344 by 114, the hint 336 by 35 and the tools 334 by 54. The card also runs about 3 pixels into
     the hint, or into the tools when Watch is chosen, here and on phones 375 and 390 wide. In a
     window of the same size with a mouse, it's 37.7% and nothing overlaps.
2. **On a phone that's 320 wide, the tools and the hint run off the screen.**
   - Input: open the page at 320 by 568.
   - Right answer: every button and word is on the screen, since the page can't be scrolled. The
     page's own tests count 320 as a small phone.
   - What it did: both reach 346 across. Half of the Guide button is cut off, and with Seed chosen
     the hint's first line ends in the middle of "until".
3. **On a phone, a watched bird near the south shore is hidden by its own card.**
   - Input: at 360 by 700, choose Watch, show the whole lake, and tap at 220 across and 453 down.
     That's Phalarope 1,834.
   - Right answer: the bird can be seen, since Watch is for following it.
   - What it did: the view settled with the bird and its ring at 574 down, behind the card, which
     runs from 518 to 633. As the page opens, 6 of the 2,091 birds on the water would be hidden
     like this.

### For the owner to decide

Both are gaps that README.md names. Places are in the map's units.

- **A very long hold of Seed at the shore still thins the lake's gold.** Sinking specks may take a
  cell past 500, and at the shore they go on doing so. On `?lake=7`, with Seed held at (12, 93) or
  (240, 80), one cell had 10,000 to 12,000 after five minutes, and about 44,000 after 30. The specks
  at the surface had by then fallen from the usual 30,000 to 16,000, and 15 minutes after letting go
  there were 16,000 to 21,000. Ten minutes' hold in open water did no such harm.
- **Seeding doesn't always welcome the newcomers, and the page doesn't say why.** They only see prey
  that has been lifted. On `?lake=7`, a hold at (156, 151) by the south shore, for the whole last
  minute of the night, had only 12 birds near it at dawn, and drew 19 of 399. A hold at (190, 100)
  for the last five seconds drew 14.

### What I tried

- **Long runs:** an hour left alone, and 12 to 16 minutes each of seeding all over, stirring all
  over, and seeding or stirring at the shore, on lakes that included 0 and 4,294,967,295. Nothing
  panicked, no leaver took more than 23 seconds, and each newcomer landed within 14.
- **Newcomers:** 20 seeded dawns on seven lakes, in open water, at the shore and after `?at=`, with
  from 0 to 406 newcomers. No patch drew more than half. Apart from the two above and two dawns with
  one bird or none, each drew at least 18%.
- **The shore:** 47 million places on the water, a fortieth of a unit apart. Each has a cell for its
  prey to sink to.
- **Proved rules, in the browser:** from before dusk until after dawn, with stirring and seeding.
  All prey stayed at 600,000, the birds added up, and a watched leaver's card kept its number and
  its account. In the picture, leavers stood out at dusk and at nightfall.
- **Controls:** letting go of Seed over the tools or in the guide, a canceled touch, keys in the
  guide and after a focused button is disabled, windows of 1 by 1 and 3,000 by 200, and 11 sizes of
  touch screen.

I didn't try a real GPU, phone or screen reader.

## 2027-01-09, at f32fa7c

A second look at the same code, so the three bugs above still stand. I found three more small ones,
two in the controls and one in the layout, and again none in the lake's rules.

### Bugs

Each was seen in Chromium on `?lake=7`. Places are in the window's pixels unless they say otherwise.

1. **A pinch loses the watched bird, unless the last finger to lift is perfectly still.**
   - Input: on a 390 by 800 touch screen with reduced motion, choose Watch and tap the middle of the
     window. That's Phalarope 216. Put fingers down at (120, 400) and (270, 400), and slide the
     second to (240, 400). Lift the second, move the first one pixel to (121, 400), and lift it.
   - Right answer: the view zooms, and the bird is still watched. README.md and the hint offer a
     pinch for zooming, and it's dragging that lets go. On a phone there's no other way to zoom, and
     two fingers seldom leave the glass together.
   - What it did: the card stayed through the pinch, and closed at that one pixel. Nothing then
     marks the bird among the 2,400. Without that pixel, the card stays.
2. **Pausing in the middle of a stroke makes the paddle stir somewhere else when play resumes.**
   - Input: at 960 by 600 with Stir, hold the mouse down at (500, 300) and press `P`. Move to
     (530, 300) and let go. Press `0` to show the whole lake, and then `P`.
   - Right answer: the stroke ends where the pointer left the water, or where it was paused. In the
     map's units it ran from (154, 70) to (156, 70). Moving the view shouldn't stir anything.
   - What it did: with no button down, the paddle swept 16 units the other way, to (141, 80), and
     left a green wake on water that was never touched. If the view isn't moved, the stroke is right.
3. **With a large font in the browser's settings, a bird's card hides the ledger's figures.**
   - Input: set the default font size to 24, and open the page at 768 by 900. Press `3` and `T`.
   - Right answer: both can be read, as they can at the usual size of 16. The page's own tests ask
     that no panel covers another in any window.
   - What it did: the ledger reaches 420 across and the card begins at 324, so all four prey counts
     are hidden. The zoom buttons also touch the tools. The card and ledger overlap at 700 and 800
     wide too, and just clear at 864. With a size of 20 they overlap at 683 and 700, and clear at 720.

### For the owner to decide

- **A pinch can sow.** With Seed chosen on a paused lake, if the first finger slides 12 pixels in
  the 40 milliseconds before the second lands, a handful is sown and the lake starts. At 8 pixels
  neither happens. README.md says that moving the view doesn't set a paused lake going, but that
  slide could fairly be taken for the start of a drag.
- **The lake may run slow on a modest device, whatever its GPU.** README.md says that the frame rate
  on a real GPU hasn't been measured. With nothing being drawn, the built page took 21 to 25
  milliseconds a step on the review's machine, of the 33 that a step has. That's too long for a
  smooth 60 frames a second, and a processor half as fast would stretch the four-minute day.
- **A lake number that can't be used is ignored without a word.** `?lake=4294967296` opened on a
  different lake each time, and `?lake=7/` and `?lake=7?at=95` didn't open on lake 7.

### What I tried

- **The built site,** in Chromium with its own clock and the browser's own mouse, touch and key
  events: sideways and huge turns of the wheel, two mouse buttons at once, two fingers on one point,
  opening the guide under a held finger, scrolling the guide by key, the tab order, going back to
  the page, dark mode, forced colors and 17 addresses.
- **In a test's tab:** losing the GPU with a card and the guide open, 40 random steps, and memory,
  which stayed at 54 MB over 40 seconds of play.
- **The picture:** a minute with every step drawn, after which the marbling was still sound and a
  wake had faded. The second dusk's thick flocks, with the whole lake shown on a laptop and a phone,
  stood out and didn't look like rich water. I looked at the dawn after it too.
- **Four hours left alone,** on lake 3. From 380 to 945 birds left at each of the 60 dusks. At 160
  on each day, no leaver was still in the air, no bird was too thin to spin, and there were 26,000
  to 33,000 specks at the surface.
- **The ticket's third case, on lakes 0 to 11.** From 876 to 946 left at the second dusk, and from
  0.8% to 2.8% of the newcomers caught fewer than three in their first ten seconds.
- **14 dawns on two lakes,** with two or three patches at once, patches 41 apart, one by an island,
  one by the north shore, and one that was stirred as well. Each seeded patch drew from 15% to 41%.
  Stirring alone lifted little prey, and drew under 5%.

I didn't try a real GPU, phone or screen reader either, or any browser but Chromium.
