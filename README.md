# Rulings of the Bowls Club

In this game you are Secretary of the Nether Quibbling Bowls Club. A bowl has rolled through the tea tent
and come back to win, and the club's rules say nothing. There are eleven more disputes like it, and the
members write down everything you say.

In each one, you rule that the bowl counts or is dead, and mark the facts that mattered. Members then cite
your rulings back at you, and you can follow one, point to a real difference, or overturn it and reopen
old results. A season leaves an illustrated casebook, a much amended trophy and a reputation. If you stand
for another, the losers come back with disputes aimed at your own rulings.

## Make a first ruling

The game is a page of HTML and SVG. You need Stet, and Node 22.15 or later. Run this from the project's
top, and open http://127.0.0.1:8080.

    stet run --watch

1. A new game opens at the Tea Tent. Press **The bowl counts**, and mark **The Vicar saw it**.
2. Press **Sign the ruling**. Mrs Pargeter takes the Opening Singles, and your ruling is read out: "The
   bowl counts because the Vicar saw it, even though it left the green and the tea suffered."
3. Press **Next business**. The Vicar saw Lady Thrupp's spaniel carry her bowl, so she cites "The Tea Tent
   (No. 1)". Its card says "Arguable", since the animal is a new fact against her.
4. Press **Follow**, **Sign the ruling** and **Next business**. The Vicar saw the Drainpipe too, and there
   is nothing new against it: "You are bound by The Tea Tent (No. 1) and The Spaniel (No. 2) to find for
   Major Blount, who knows it."

Your rulings are saved in the browser. **Pulp the casebook**, at the foot of the page, asks first and then
wipes every season.

## The rules

1. An earlier ruling binds when a new case has all its deciding facts and no new opposing ones.
2. Members cite only real rulings that are still in force.
3. Overturning a ruling lists exactly the later results that relied on it.
4. Those three hold across seasons just as they do within one.
5. Once a season opens, nothing short of pulping changes its disputes or their facts.
6. As a season opens, each [try-on](#later-seasons) is bound by its ruling, no loophole is bound by any
   ruling in force, and no two disputes have the same facts.
7. Once a ruling is taken back, the casebook, chart, trophy and citations are as they were just before
   it was signed.
8. Signing the returned draft unchanged gives the same game as if it had never been taken back.
9. The game on show is saved, or the page says that it isn't. Unsaved changes are never dropped for
   another tab's without a word.
10. Saying yes to taking back or pulping acts only on the game that you were asked about.
11. A pulped game never comes back because a later save can't be read.

### Hearings

- **A member cites** every ruling on their side whose deciding facts are all present. It's *binding*, or
  *arguable* if there's a new opposing fact. A member with none of those tries the nearest miss, as *a
  stretch*. That's the earliest of the rulings with the most deciding facts present, if any has one.
- **You can sign** once you've marked a fact and answered all the loser's citations.
- **A real difference** is a deciding fact that's missing now, or a new opposing fact that you mark.
- **A result relies on a ruling** that went the same way, if that ruling bound it or you marked all of
  that ruling's deciding facts. Its card says "Followed" before you sign. Reliance passes down a chain,
  and a result that followed two rulings is reopened if either falls.
- **Overturning** reopens the ruling's own dispute too. Reopened disputes, from any season, are heard
  before new ones, earliest first and on their old facts. Their old rulings have fallen, and stay fallen
  even if the one that overturned them is overturned. A ruling that one decision both overturns and
  reopens counts as overturned, and the list of what was reopened marks it "also overturned".
- **Each side has its own draft,** with its marks, differences and overturnings. A card's button that
  changes sides adds to that side's draft. Only the draft on show affects the cards and the reach, or is
  signed. Both go when you sign, take back, pulp or reload, or when another tab changes the game.
- **A draft's reach** is the number of disputes where it would be cited as Binding, if still in force.
  New disputes and rehearings are counted apart. A rehearing is a dispute that has been heard and would
  have no result once the draft is signed. Each counts once, and the dispute on the table never does.

### Later seasons

- **A season ends** in a general meeting when every dispute so far has a result. You can then stand
  again, keeping the casebook and the trophy, unless nobody has a dispute to bring or it was the fifth.
- **Each member aims one dispute** at a ruling in force that they lost. A *try-on* has just "the facts in
  that ruling's wording", which are its deciding facts and those against it, and its two members swap
  sides. A *loophole* has one new opposing fact as well, and they keep their sides.
- **They choose in turn,** and are heard in that order: Mrs Pargeter, Major Blount, Lady Thrupp, Mr
  Okafor, Dr Nair, Young Kevin. The first, third and fifth prefer try-ons, and the others loopholes. Each
  takes the first that they find of that kind, or else of the other, or brings none. They search their
  defeats from the highest number down, try extra facts in the Final's order, and skip whatever would
  break rule 6.
- **A dispute is still heard if its ruling has fallen.** The hearing says so, and the member who brought
  it stops arguing from that ruling.
- **A rehearing belongs to the season that it's signed in,** for the casebook's headings and for the
  meeting's figures and reputation. Its name goes on the dispute's old plate. "Were overturned" counts
  what that season's rulings overturned, however old. The leading case comes from the whole book.
- **A dispute's title, prize and date** go by its season and who brought it. Its story and its picture
  are put together from its facts.
- **The trophy** gains a tier for each season. Its names are never under 12 pixels.

### Taking back

- **The latest ruling can be taken back** from the foot of any room, after a question that names it, and
  then the one before. Its number is used again.
- **Its dispute is back on the table,** in the committee room. That tab alone has the draft as it was
  signed, and the other side's is blank.
- **Taking back stops at the start of the current season,** since its disputes were chosen from the
  rulings before it. The offer is still there, and pressing it says why not, without asking. A season's
  last ruling can be taken back until you stand again.

### Saving

- **Each change saves the whole game.** A change is signing, taking back, standing again or pulping.
- **While the game on show isn't the one that a reload would open,** the top of every room has a warning,
  which can't be dismissed and isn't printed. Play goes on.
- **Unsaved changes last only until another tab saves.** This tab then takes that tab's game, without
  merging, and says until your next change or a reload that its own changes were dropped. If the two
  games are the very same, it says nothing.
- **Nothing is pulped or taken back if another tab has changed the game** since you were asked, even if
  the latest ruling has the same number. The page says so at its top, until the game next moves on. A game
  that was changed and then put back exactly counts as unchanged.
- **A save that can't be read gives an empty book,** with a notice, even in a tab that's already open.
  The next save sets its text aside under the key "season.unread", or "season.unread.2" and so on, and
  fails if there's no room for that.
- **A save that can be read, but isn't as this release would write it,** may hold more from a later
  release. The next save keeps a copy under "season.replaced", over any earlier one, if there's room.
- **The first release's save** is never changed, and is opened only when there's no newer save at all.

### The chart

The chart has a knot for each ruling, and a thread to each one that it followed, distinguished or
overturned.

- **On screen** it's one row, which opens with the latest ruling in sight and doesn't move the page.
- **On paper** it's in rows of eight, over as many sheets as it takes, with names of 7 points or more on
  A4 and Letter. A thread between two rows hangs from each of its knots and ends in a tag, such as
  "Overturned by No. 9" at one end and "Overturns No. 8" at the other.
- **Choosing a knot** picks out its threads, to earlier and later rulings, and the knots at their far
  ends. It fades the rest, and offers to go to the casebook entry. Choosing it again restores them, and
  the choice isn't saved or printed. Tab or the arrows reach a knot, Enter or Space chooses it, and Tab
  then goes to the offer.
- **In a high-contrast theme** it takes the theme's colours. Unless they're faded, names stand out by 4.5
  to 1, and threads and the keyboard's ring by 3 to 1. "Followed" is a thin line, "Distinguished" a dashed
  one and "Overturned" a thick one, and a chosen knot has a thick rim.

## Limits

- Stet's pages are experimental, and this one has been tried only in Chromium.
- A browser has no lock on its storage, so if two tabs save within a few milliseconds, one's change can
  be lost without a word.
- After a crash, an older game can show for a moment, and a change in that moment loses the newer one.
- The page can't get back a save that's been set aside, and a release from before the later seasons can
  replace a newer game.
- Standing again doesn't ask first.
- In a window as small as 320 by 200, the member's reply hides the facts in "What's different?".
- A pronoun in the Pillar Box, and one in the Snowman, can be misread.

## What's proved

`stet prove` proves these for every game that can be played.

- **Precedent.** Rules 1 to 4 hold, and citations, real differences and reliance are as "Hearings" has
  them. No verdict goes against a binding ruling that stays in force, no case is bound both ways, and no
  result stands on a fallen ruling. There's always a verdict that needs no overturning.
- **Signing.** A decision is judged on the earliest dispute with no result. It's refused just when it has
  no sound reason, repeats a mark or an overturning, leaves a loser's citation unanswered, overturns a
  ruling that the loser didn't cite, or comes after the season's end. A refusal changes nothing. No
  dispute has two standing results, and a draft's reach is counted as described.
- **Later seasons.** Rules 5 and 6 hold. You can stand again just when "Later seasons" says, and the
  members choose their disputes as it says.
- **Taking back.** Just the current season's rulings can be taken back. Rules 7 and 8 hold for the book,
  the disputes and the returned decision.
- **Saving.** A game loads from its list of steps as it was played. For rule 9, a change counts as saved
  only if the browser has accepted its text, and a drop is recorded exactly when another tab's game has
  replaced unsaved changes. For rule 11, nothing of the first release's game shows through a newer save.

These rest on Stet's experimental model of a page as well.

- Only the four changes write to the save, and only after a check that the game is unchanged. Pulping and
  taking back come only after a yes, check the game that they were handed, and record why if they refuse.
- Choosing a verdict never loses the draft on show, and letting a ruling stand withdraws just that
  overturning. At the moment that they finish, signing has left no draft, and taking back just one.

The claims take as given the first twelve disputes, the side that each fact favours, and the order of the
facts and members. They're about calls that return, and some indexes and sums are checked at run time.

## What's only tested

No proof covers what's on screen, what the buttons hand to the rules, or the browser's storage.
`stet test --scripts` tests those, and needs Chromium.

- **The page shows the rules' answers, and signs what you drafted.** In random games, the cards, drafts,
  reach, dialogs, casebook, chart, trophy and meeting's figures are compared with a plain model that
  shares none of the rules' code. Taking back has to restore each room.
- **Saves read back from their text, and tabs keep to "Saving".** That includes showing the notices,
  looking for another tab's save before each change, and handing a yes the game that you were asked about.
  Two tabs play at random against a model, while saves fail, go unheard or are damaged. Scripts try storage
  that's really full or blocked, and a browser that's killed two seconds after a change.
- **Each later story tells just its facts,** going by telltale words, for every set of facts. Pictures,
  a ruling's wording, reputations and the leading case are tested in games picked by hand.
- **The page can be read and used.** The keyboard's focus, the dialogs' headings and the trophy's names
  are checked in six sizes of window. Other tests cover contrast, emulated high-contrast themes, the
  chart's controls, the bowl's roll, reduced motion, and double and random clicks.
- **The casebook prints whole,** going by a few games' PDFs on A4 and Letter, with charts of up to 500
  rulings.

Whether the drawings look right and the stories read well was only checked by eye.

`slow/plant_mistakes.py` checks the checks. It plants 54 mistakes, one at a time, and fails unless each is
caught. It takes about twenty minutes.

## Where things are

The code is in site/src, and the scripts that drive the built site are in site/test. `stet release` writes
the site to site/dist.

- The rules are `precedent`, `rulings`, `argument`, `book`, `challenges`, `season` and `reach`, best read
  in that order.
- `desk` has the game on show and makes the four changes, with `drafts` and `refusals` beside it. `game`
  compares it with the saved one, which `saves` reads and writes.
- The first season's stories are in `disputes`, and `stories` makes the later ones from yarns/. `annals`
  and `wording` put rulings into words. The screens are in views/, and the drawings are in art/.
- The tests are filed by subject, and share the helpers in `playing`, `notices` and `secretaries`. The
  plain model is model.tests, and the drawn_*.tests compare the page with it. Keep every model and spec
  function apart from the code that it checks, however alike they look.

A game is saved as its steps, which are every decision so far and a null wherever you stood again. Loading
takes them again, and chooses the later disputes afresh. So saved/ has a copy of the rules, and after an
edit to them Stet tries to prove that old games still load the same, which can take ten minutes. A new
claim on `Book` or `Season` sets that off too, and has to be vouched for (`stet doc SCHEMAS.confirm`).

The page uses Stet's look, icons, tabs, dialogs and list keys. It leaves out extra/data_table, since
nothing here is a table; extra/tree_view, since a ruling can hang on several others; extra/diff_view,
since spotting the difference is the player's job; extra/zoomable, since the chart only scrolls sideways;
extra/undo, since its history wouldn't outlast a reload; and toasts and tooltips, since what they would
say stays on the page.
