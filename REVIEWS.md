# Reviews

## 2027-01-08, at 3d03c5e

I found one small bug, in the layout, and no wrong vote, accusation, stone or ending.

### What I tried

All of this was on the built page, in Chromium.
- 72 random terms (376 sessions), 13 of them at a phone's size, with reloads and 207 presses of
  "Same as last time". The paper, drawer, tallies, accusers, offers, jar, works, minute book and
  speech all agreed with a separate model, which took only the members' rankings from the page.
- Every drag on a paper of five, and a drag that's interrupted by a button or by another tab.
- Double clicks and double taps, Enter held on the gavel, a full store, and unreadable or edited
  saves. A second unreadable save doesn't overwrite the first one's copy.
- The longest forecast and the most accusations (nine) of 2,500 more terms, at 1366×768.

I didn't try another browser, a real touch screen or a screen reader. Touch was Chromium's emulation.

### Bugs

**1. On a 1366×768 touch screen, the gavel drops out of view under a paper of five.**
- Input: seed 12, with the aim of sealing the roof. In session 1, shelve all but the Rock Nets. In
  session 2, split the clerk's bundle, shelve all but the Scaffold, and concede The Open Drawer.
  Open session 3.
- Right answer: "Call the vote" is in view without scrolling. The ticket says "At 1366×768, the gavel
  stays in view on a paper of five proposals", and so did README.md.
- What it did: the gavel ends at 802 px, so only an 11 px strip shows, with none of its label. The
  player has to scroll. With a mouse, it ends at 744 px. The ticket's own case 2 is cut off too, by
  8 px.

### For the owner to decide

- **A slow double click on "Declare the result" can end a term that a concession would have saved.**
  With seed 1, leave five sessions untouched, and click that button twice, 0.46 s apart, which is
  within the usual half second for a double click. The second click lands on "Face the council", and
  the Chair is removed, with no way back to the four offers. At 0.35 s apart, it's ignored.
  README.md only promises that a double click never concedes, and that held.
- **On a phone, the minute book can open without saying which session it shows.** At 390 px wide,
  after five sessions, it shows session 5's votes under the tabs for sessions 1 to 4. The selected
  tab is out of sight, and there's no other heading.
- **A 320 px phone is too narrow for the top bar.** "Resign" makes the page 359 px wide. At 360 px,
  every stage fits.
- **An unreadable save looks like a lost game.** The first screen comes up with no notice, and the
  page has no way to get the kept text back. An earlier ticket chose this, and no honest save that I
  tried was unreadable.

## 2027-01-08, at 134839d

I looked where the review above didn't. I found three small bugs, all in the layout, and no wrong
answer, lost game or panic. Unless it says otherwise, each input is seed 1 with the aim of sealing
the roof, and papers are left untouched.

### What I tried

This was on the built page in Chromium, with touch emulated. I didn't recheck the votes against a
model, or try another browser or a screen reader.
- 260 screens from 60 terms, at ten sizes from 360×640 to 1920×1080, measured for overflow. I looked
  at the picture for each fate and for none, at 26 closing speeches, and at high contrast.
- Double clicks on Shelve, Split, Restore, the Bundle menu, the aims, resigning and "Chair another
  council", where the keyboard's focus goes after most of those, and all 20 moves by tapping handles.
- 220 saves from nine terms that were played on the first release. All opened, with the same paper
  and tallies.
- Blocked storage, cleared storage, Back after another tab has moved, and an open menu while it moves.
  The game goes on without storage, though on a phone the warning covers "Next vote" until dismissed.
- The search for a divided council, in 20,000 terms through `stet eval`. The longest took 469 of its
  10,000 tries. Calling that vote on the page took 0.45 s, with the processor slowed six times.

### Bugs

**1. On a phone held sideways, "Next vote" scrolls away from the vote.**
- Input: at 844×390, call session 1's vote, scroll down, and tap "Next vote".
- Right answer: the new tally is in view, as it is on an upright phone. It's what the tap asked for.
- What it did: the page jumped to the top, where there's only the picture and the gauges. The tally
  starts at 508 px and the gavel at 636 px, so the player has to scroll back for every vote. It's the
  same at 667×375 and 915×412, and at 683×384, which is a 1366×768 window zoomed to 200%.

**2. In dark high contrast, the chosen member's name and the drag handles can hardly be seen.**
- Input: turn on forced colors with a dark scheme, and choose Dov while planning.
- Right answer: they're as readable as the other names and buttons.
- What it did: "Dov" is black on a nearly black seat, and the handles all but vanish into the black
  paper. Light high contrast is fine.

**3. In a window just over 980 px wide, "Black stones" runs onto the order paper.**
- Input: open session 5 at 981×768.
- Right answer: the label stays in its panel, as it does at 980 px and at 1024 px.
- What it did: it overran the panel by 33 px, and its last letters are pale on the pale paper.

### For the owner to decide

- **On a phone, one tap too many on the gavel concedes an order for good.** This is the one most
  likely to hurt a player. At 390×664, call session 1's vote, and tap the gavel's place five times,
  just over half a second apart. Four taps reach the result, and the fifth concedes The Open Drawer,
  which has come up under the finger. At 390×844 it concedes No Quiet Words. An extra tap on "Open
  session 2" can likewise spend a sounding on Agda. Quick double taps are ignored, so README.md's
  promise about a double click holds.
- **On a phone, nothing shows whose stones are in the jar.** After four sessions, a mouse gets "Stones
  from Dov, Esme, Fitz", but neither a tap nor a long press brings up a tooltip. To know whom to
  please, the player has to work it out from the minute book.
- **A screen reader may not announce a session's first vote, its accusations or the offers.** Each
  arrives together with its live region, which a comment in order_paper.stet says isn't announced.
  The focus stays on the gavel, so at a full jar the player might hear only "Face the council", and
  move on without knowing of the offers. I saw this in the page's elements, and didn't hear it.
- **Resigning can do nothing, with no word of why.** Open the question in one tab, sound out Agda in
  another, and then choose "Hand in the gavel". The question closes and the term goes on. That follows
  README.md's rule for tabs, and nothing is lost.
