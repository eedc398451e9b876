# Reviews

## 2027-01-09, at 470a7dc

Three small bugs, all in the layout on a phone. I found none in the lake's rules.

### Bugs

Each was seen in Chromium on `?lake=7`, with reduced motion and a touch screen (in a test,
`tab.add_touch_screen()` before the visit).

1. **On a 360 by 700 phone, the panels cover more than 40% of the screen.**
   - Input: choose Watch, tap the middle of the window, and then choose Stir or Seed.
   - Right answer: less than 40%, "whichever tool is chosen", as README.md says.
   - What it did: 41.4%, measured as the page's own test does. The ledger is 344 by 103, the card
     344 by 114, the hint 336 by 35 and the tools 334 by 54. The card also runs about 3 pixels into
     the hint, or into the tools when Watch is chosen, here and on phones 375 and 390 wide. In a
     window of the same size with a mouse, it's 37.7% and nothing overlaps.
2. **On a phone that's 320 wide, the tools and the hint run off the screen.**
   - Input: open the page at 320 by 568.
   - Right answer: every button and word is on the screen, since the page can't be scrolled. The
     page's own tests count 320 as a small phone.
   - What it did: both reach 346 across. Half of the Guide button is cut off, and with Seed chosen
     the hint's first line ends in the middle of "until".
3. **On a phone, a watched bird near the south shore is hidden by its own card.**
   - Input: at 360 by 700, choose Watch, show the whole lake, and tap at 220 across and 453 down.
     That's Phalarope 1,834.
   - Right answer: the bird can be seen, since Watch is for following it.
   - What it did: the view settled with the bird and its ring at 574 down, behind the card, which
     runs from 518 to 633. As the page opens, 6 of the 2,091 birds on the water would be hidden
     like this.

### For the owner to decide

Both are gaps that README.md names. Places are in the map's units.

- **A very long hold of Seed at the shore still thins the lake's gold.** Sinking specks may take a
  cell past 500, and at the shore they go on doing so. On `?lake=7`, with Seed held at (12, 93) or
  (240, 80), one cell had 10,000 to 12,000 after five minutes, and about 44,000 after 30. The specks
  at the surface had by then fallen from the usual 30,000 to 16,000, and 15 minutes after letting go
  there were 16,000 to 21,000. Ten minutes' hold in open water did no such harm.
- **Seeding doesn't always welcome the newcomers, and the page doesn't say why.** They only see prey
  that has been lifted. On `?lake=7`, a hold at (156, 151) by the south shore, for the whole last
  minute of the night, had only 12 birds near it at dawn, and drew 19 of 399. A hold at (190, 100)
  for the last five seconds drew 14.

### What I tried

- **Long runs:** an hour left alone, and 12 to 16 minutes each of seeding all over, stirring all
  over, and seeding or stirring at the shore, on lakes that included 0 and 4,294,967,295. Nothing
  panicked, no leaver took more than 23 seconds, and each newcomer landed within 14.
- **Newcomers:** 20 seeded dawns on seven lakes, in open water, at the shore and after `?at=`, with
  from 0 to 406 newcomers. No patch drew more than half. Apart from the two above and two dawns with
  one bird or none, each drew at least 18%.
- **The shore:** 47 million places on the water, a fortieth of a unit apart. Each has a cell for its
  prey to sink to.
- **Proved rules, in the browser:** from before dusk until after dawn, with stirring and seeding.
  All prey stayed at 600,000, the birds added up, and a watched leaver's card kept its number and
  its account. In the picture, leavers stood out at dusk and at nightfall.
- **Controls:** letting go of Seed over the tools or in the guide, a canceled touch, keys in the
  guide and after a focused button is disabled, windows of 1 by 1 and 3,000 by 200, and 11 sizes of
  touch screen.

I didn't try a real GPU, phone or screen reader.
