# Reviews

## 2027-01-08, at a00666e (issue 20)

Two bugs were found, and both need a failed save and a second tab. None was found in the rules of
precedent, the later seasons or ordinary taking back.

### Bugs

Both begin with **this setup**, in Chromium. In tab A, sign that the bowl counts in the first two
disputes, marking the first fact each time, as in every signing below. Open tab B. Fill the site's
`localStorage` to its quota with a key of your own. In A, sign the Drainpipe and go on to the next
business. A rightly says "Your changes couldn't be saved on this device." Then remove the filler, so
that there's room again.

**1. A tab whose save once failed stops following the other, and loses whatever it signs afterwards.**

- *Input.* After the setup, dismiss A's notice. In B, sign the Drainpipe and the Mole, which are saved.
  Go back to A, sign the Mole and the Trifle, and reload.
- *Right answer.* A follows B, or says that the two now differ. What A signs is saved, or it says that
  it wasn't. README.md says that signed rulings are saved and "you're told if a save fails", and the
  ticket has another tab follow a signing.
- *What happened.* A stayed on the Mole. It announced both rulings and offered "Take back No. 5", with
  no warning, but saved neither, although there was room. The reload showed B's four rulings, and A's
  were gone. If the first notice isn't dismissed it stays on show, and they're lost just the same.

**2. In that tab, taking back goes ahead after the other has changed the game, with no reason and no draft.**

- *Input.* After the setup, press "Take back No. 3" in A, and leave the question open. In B, sign the
  Drainpipe and the Mole. Accept in A.
- *Right answer.* "Nothing is taken back and the page says why", as the ticket has it for when another
  tab has signed since the question.
- *What happened.* A's No. 3 went, and A jumped forward to the Trifle, with B's rulings and the offer
  "Take back No. 4". It gave no reason, and had no returned draft. The failed save's notice went too.
- *Also,* with the storage left full, take back No. 2 in B instead. Accepting in A then goes from three
  rulings to one, and lands on the Spaniel, again with no reason and no draft.
- README.md called it proved that taking back leaves a draft on show or records why it couldn't. On
  the page, neither was there in these cases.

### For the owner to decide

Each of these was seen, and each may be meant.

- **Dismissing a failed save's notice silences later failures,** until a save succeeds. With one tab
  and full storage, I dismissed it at No. 3 and signed Nos. 4 to 6 with no warning. A reload left two
  rulings. Should the warning stay, or come back, while anything is unsaved?
- **One press of "Stand for another season" ends taking back for every ruling so far.** It doesn't ask or
  warn, and can't be undone. The offer still reads "Take back No. 12", and can only refuse.
- **Pulping doesn't check for another tab's changes,** as taking back does. I left "Pulp the casebook?"
  open on a book of one ruling, then pulped and signed three new ones in another tab. Accepting the old
  question wiped those three.
- **A save that's set aside can't be got back from the page.** One cut short gives a new game, with a
  notice, and its text is kept only in the browser's storage. If the first release left a save, that
  game opens instead, even if it has since been pulped.
- **A release from before the later seasons can replace a newer game.** On a second-season save it says
  that it can't read it, and opens the Tea Tent. One signing there left today's page with a single
  ruling and no notice, and the real game set aside as above. That matters only for a rollback.

### What was tried

All of it was on the built site, in Chromium.

- 43 random games in two tabs, against a new model written for this review: about 1,800 signings, 285
  takings back and 92 overturnings, in up to five seasons and 62 rulings. Citations, answers, reach,
  overturning lists, later disputes and plates all matched. After each taking back, the casebook, chart
  and trophy were as they had been before the signing.
- Double clicks in 24 places, in four sizes of window. Taking back and answering cards by keyboard.
- Another tab signing, pulping or taking back during the question, from each room. A reload, a new tab
  and a killed browser straight after taking back, and coming back by the Back button.
- Two tabs saving at the same instant, 20 times. They always ended up agreeing, though one's change
  can be dropped without a word. Nobody could do that by hand.
- Full and blocked storage, damaged saves, and a save from the release before the later seasons.
- Long books. With 500 rulings the Casebook opens in 1.6 s, and taking back from there takes 0.7 s. With
  2,000, those are 5 s and 3 s.
- Reading the 19 later stories of a lenient game, and looking at the rooms, a phone's screen and the
  print layout.
