# Reviews

## 2027-01-08, at a00666e (issue 20)

Two bugs were found, and both need a failed save and a second tab. None was found in the rules of
precedent, the later seasons or ordinary taking back.

### Bugs

Both begin with **this setup**, in Chromium. In tab A, sign that the bowl counts in the first two
disputes, marking the first fact each time, as in every signing below. Open tab B. Fill the site's
`localStorage` to its quota with a key of your own. In A, sign the Drainpipe and go on to the next
business. A rightly says "Your changes couldn't be saved on this device." Then remove the filler, so
that there's room again.

**1. A tab whose save once failed stops following the other, and loses whatever it signs afterwards.**

- *Input.* After the setup, dismiss A's notice. In B, sign the Drainpipe and the Mole, which are saved.
  Go back to A, sign the Mole and the Trifle, and reload.
- *Right answer.* A follows B, or says that the two now differ. What A signs is saved, or it says that
  it wasn't. README.md says that signed rulings are saved and "you're told if a save fails", and the
  ticket has another tab follow a signing.
- *What happened.* A stayed on the Mole. It announced both rulings and offered "Take back No. 5", with
  no warning, but saved neither, although there was room. The reload showed B's four rulings, and A's
  were gone. If the first notice isn't dismissed it stays on show, and they're lost just the same.

**2. In that tab, taking back goes ahead after the other has changed the game, with no reason and no draft.**

- *Input.* After the setup, press "Take back No. 3" in A, and leave the question open. In B, sign the
  Drainpipe and the Mole. Accept in A.
- *Right answer.* "Nothing is taken back and the page says why", as the ticket has it for when another
  tab has signed since the question.
- *What happened.* A's No. 3 went, and A jumped forward to the Trifle, with B's rulings and the offer
  "Take back No. 4". It gave no reason, and had no returned draft. The failed save's notice went too.
- *Also,* with the storage left full, take back No. 2 in B instead. Accepting in A then goes from three
  rulings to one, and lands on the Spaniel, again with no reason and no draft.
- README.md called it proved that taking back leaves a draft on show or records why it couldn't. On
  the page, neither was there in these cases.

### For the owner to decide

Each of these was seen, and each may be meant.

- **Dismissing a failed save's notice silences later failures,** until a save succeeds. With one tab
  and full storage, I dismissed it at No. 3 and signed Nos. 4 to 6 with no warning. A reload left two
  rulings. Should the warning stay, or come back, while anything is unsaved?
- **One press of "Stand for another season" ends taking back for every ruling so far.** It doesn't ask or
  warn, and can't be undone. The offer still reads "Take back No. 12", and can only refuse.
- **Pulping doesn't check for another tab's changes,** as taking back does. I left "Pulp the casebook?"
  open on a book of one ruling, then pulped and signed three new ones in another tab. Accepting the old
  question wiped those three.
- **A save that's set aside can't be got back from the page.** One cut short gives a new game, with a
  notice, and its text is kept only in the browser's storage. If the first release left a save, that
  game opens instead, even if it has since been pulped.
- **A release from before the later seasons can replace a newer game.** On a second-season save it says
  that it can't read it, and opens the Tea Tent. One signing there left today's page with a single
  ruling and no notice, and the real game set aside as above. That matters only for a rollback.

### What was tried

All of it was on the built site, in Chromium.

- 43 random games in two tabs, against a new model written for this review: about 1,800 signings, 285
  takings back and 92 overturnings, in up to five seasons and 62 rulings. Citations, answers, reach,
  overturning lists, later disputes and plates all matched. After each taking back, the casebook, chart
  and trophy were as they had been before the signing.
- Double clicks in 24 places, in four sizes of window. Taking back and answering cards by keyboard.
- Another tab signing, pulping or taking back during the question, from each room. A reload, a new tab
  and a killed browser straight after taking back, and coming back by the Back button.
- Two tabs saving at the same instant, 20 times. They always ended up agreeing, though one's change
  can be dropped without a word. Nobody could do that by hand.
- Full and blocked storage, damaged saves, and a save from the release before the later seasons.
- Long books. With 500 rulings the Casebook opens in 1.6 s, and taking back from there takes 0.7 s. With
  2,000, those are 5 s and 3 s.
- Reading the 19 later stories of a lenient game, and looking at the rooms, a phone's screen and the
  print layout.

## 2027-01-08, at 438c0ef (issue 23)

No new bug was found. This review looked where the one above didn't. The code hasn't changed since, so
that one's two bugs and five questions still stand, and they weren't tried again.

### For the owner to decide

Each of these was seen. The first two are in gaps that README.md names.

- **In a dark high-contrast theme, the chart's names can't be read.** With forced colours on, open the
  Casebook. The names under the knots, and the ring round the knot that the keyboard is on, are dark
  grey on black, at about 1.5 to 1. The key's "Followed" and "Overturned" are both plain white lines.
  The rest of the Casebook, a hearing and a meeting read well. Should the chart follow such a theme?
- **After a crash, an older game shows for a moment, and a press in that moment loses the newer one.** I
  stood again, signed Nos. 13 to 16 and killed the browser two seconds later. The page reopened at the
  first meeting. Left alone, it went on to No. 16. With "Stand for another season" pressed at once,
  those four rulings were gone, with no notice, even after a reload. The moment lasted 0.05 s, or 0.2 s
  with the processor slowed six times and 0.7 s with it slowed twenty. Only a script was quick enough,
  so it isn't counted as a bug. Should the page wait for the newer game?
- **In a very short window, the member's reply covers every fact in "What's different?"** That's at 342
  by 162, which is a window of 1366 by 650 zoomed to 400%. In the Final, only "Never mind" could be
  clicked, however the dialog was scrolled. At 455 by 217 and 320 by 256, every fact could be reached.
- **Two stories have the fault that the ticket had mended in the Mangle.** With the Vicar and no animal,
  the Pillar Box reads "…the Vicar, who was posting the parish magazine. It was found to have no stamp,
  and was forwarded…", so the magazine seems to travel, and not the bowl. With no animal, the Snowman
  can read "…declared Mr Okafor, and bowled through the snowman's middle. His head came off".

### What was tried

All of it was in Chromium, and most of it on the site that `stet release` writes.

- **The words round the rules,** in 30 random games of up to 60 rulings, with 1,146 signings. A ledger
  kept from the screens agreed with "You ruled against me in…", "You are bound by…", "Back on the table",
  "keeps" or "takes", the honours board, the number of ornaments and the engraver's count. So did 1,239
  tries at pointing to a difference, and the replies to the false ones.
- **All 24 later disputes,** of which a lenient game has 19. I read the parts of each story, and looked at
  each picture with the most facts that those games gave it.
- **Printing those 30 casebooks,** on A4 and Letter, upright and on their side. Each had all its entries,
  and no season's heading was parted from its first entry.
- **Twelve games clicked at random on the first release,** with 47 rulings that overturned others. Each
  opened today with the same rulings, and again after its last was taken back and signed.
- **Recovering from a crash** in three tabs at once, with a second crash straight after, with the tab
  closed at once, and with the clock a day slow or a year fast. Closing, reloading or quitting straight
  after signing. Nothing was lost in any of these.
- **A draft** while another tab opens, reloads or closes, while its own tab is frozen, and while another
  page of the site writes to storage. It stayed. The overturning and difference dialogs closed when
  another tab's change took their card away, even in a tab that was frozen at the time.
- **Enter and Space held down** on nine controls, and where the focus goes after following, overturning
  and letting stand. A double click or double tap on "Next business", where "Stand for another season"
  takes its place. Nothing was pressed unseen.
- **Fourteen small, zoomed or large-type windows,** on seven screens each. No page scrolled sideways, and
  every button could be reached, apart from the case above.
- **slow/plant_mistakes.py** caught 49 of 49, as README.md says.
