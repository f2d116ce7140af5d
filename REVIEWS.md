# Reviews

## 2027-01-08, at 3d03c5e

I found one small bug, in the layout, and no wrong vote, accusation, stone or ending.

### What I tried

All of this was on the built page, in Chromium.
- 72 random terms (376 sessions), 13 of them at a phone's size, with reloads and 207 presses of
  "Same as last time". The paper, drawer, tallies, accusers, offers, jar, works, minute book and
  speech all agreed with a separate model, which took only the members' rankings from the page.
- Every drag on a paper of five, and a drag that's interrupted by a button or by another tab.
- Double clicks and double taps, Enter held on the gavel, a full store, and unreadable or edited
  saves. A second unreadable save doesn't overwrite the first one's copy.
- The longest forecast and the most accusations (nine) of 2,500 more terms, at 1366×768.

I didn't try another browser, a real touch screen or a screen reader. Touch was Chromium's emulation.

### Bugs

**1. On a 1366×768 touch screen, the gavel drops out of view under a paper of five.**
- Input: seed 12, with the aim of sealing the roof. In session 1, shelve all but the Rock Nets. In
  session 2, split the clerk's bundle, shelve all but the Scaffold, and concede The Open Drawer.
  Open session 3.
- Right answer: "Call the vote" is in view without scrolling. The ticket says "At 1366×768, the gavel
  stays in view on a paper of five proposals", and so did README.md.
- What it did: the gavel ends at 802 px, so only an 11 px strip shows, with none of its label. The
  player has to scroll. With a mouse, it ends at 744 px. The ticket's own case 2 is cut off too, by
  8 px.

### For the owner to decide

- **A slow double click on "Declare the result" can end a term that a concession would have saved.**
  With seed 1, leave five sessions untouched, and click that button twice, 0.46 s apart, which is
  within the usual half second for a double click. The second click lands on "Face the council", and
  the Chair is removed, with no way back to the four offers. At 0.35 s apart, it's ignored.
  README.md only promises that a double click never concedes, and that held.
- **On a phone, the minute book can open without saying which session it shows.** At 390 px wide,
  after five sessions, it shows session 5's votes under the tabs for sessions 1 to 4. The selected
  tab is out of sight, and there's no other heading.
- **A 320 px phone is too narrow for the top bar.** "Resign" makes the page 359 px wide. At 360 px,
  every stage fits.
- **An unreadable save looks like a lost game.** The first screen comes up with no notice, and the
  page has no way to get the kept text back. An earlier ticket chose this, and no honest save that I
  tried was unreadable.
