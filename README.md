# Rulings of the Bowls Club

You are Secretary of the Nether Quibbling Bowls Club. A bowl has rolled through the tea tent and come
back to win, and the rules say nothing. There are eleven more disputes like it, and the members write
down everything you say.

In each one, rule that the bowl counts or is dead, and mark the facts that mattered. Then answer
whatever is cited against you: **follow** it, **point to a real difference**, or **overturn** it and
reopen the old results. The season leaves an illustrated casebook, a much amended trophy and a
reputation. You can then stand for another, up to five in all, and the losers come back with disputes
aimed at your own rulings. If you sign a slip, you can take it back. Signed rulings are saved in your
browser, and you're told if the game isn't saved or a save can't be read.

The page is HTML and SVG, written in Stet. Stet's pages are experimental, and this one has been tried
only in Chromium.

    stet run --watch          # serves it at http://127.0.0.1:8080, with Node 22.15 or later
    stet test --scripts       # the scripts and a few of the tests need Chromium
    stet prove
    slow/plant_mistakes.py    # checks the checks, in about twenty minutes
    stet release              # writes the site to site/dist

## The rules

1. An earlier ruling binds when a new case has all its deciding facts and no new opposing ones.
2. Members cite only real rulings that are still in force.
3. Overturning a ruling lists exactly the later results that relied on it.
4. Those three hold across seasons just as they do within one.
5. Once a season opens, nothing short of pulping changes its disputes or their facts.
6. As a season opens, each try-on is bound by its ruling, no loophole is bound by any ruling in force,
   and no two disputes have the same facts.
7. Once a ruling is taken back, the casebook, chart, trophy and citations are as they were just before
   it was signed.
8. Signing the returned draft unchanged gives the same game as if it had never been taken back.
9. The game on show is saved, or the page says that it isn't. Unsaved changes are never dropped for
   another tab's without a word.
10. Saying yes to taking back or pulping acts only on the game that you were asked about.
11. A pulped game never comes back because a later save can't be read.

The brief leaves the rest open, and this is how it's settled here.

- **What's cited.** A member cites every ruling on their side whose deciding facts are all present.
  It's *binding*, or *arguable* if there's a new opposing fact. A member with none of those tries the
  nearest miss, as *a stretch*. That's the earliest of the rulings with the most deciding facts
  present, if any has one. You can't sign until you've answered all the loser's citations.
- **A real difference** is a deciding fact that's missing now, or a new opposing fact that you mark
  as having mattered.
- **A result relies on a ruling** that went the same way, if that ruling bound it or you marked all
  of that ruling's deciding facts. Its card says "Followed" before you sign. Reliance passes down a
  chain, and a result that followed two rulings is reopened if either falls.
- **Overturning** reopens the ruling's own dispute too. Reopened disputes are heard before new ones,
  and their old rulings can't be cited. A fallen ruling stays fallen, even if the one that overturned
  it is overturned. One that's both overturned and reopened by a decision counts as overturned,
  and is marked "also overturned" in the list of what was reopened.
- **A draft's reach** counts the new disputes and the rehearings apart. A rehearing is a dispute that
  has been heard and would have no result once the draft is signed, whether it's already waiting or
  the draft overturns or reopens it. Each counts once, and the dispute on the table never does. One
  counts as bound exactly when the ruling, if still in force, would be cited there as Binding.
- **Each side has its own draft** while the dispute is on the table, with its marks, differences and
  overturnings. A card's button that changes sides adds to that side's draft. Only the draft on show
  affects the cards and the reach, and signing enters just that one. Both go when a ruling is signed or
  taken back, the casebook is pulped or another tab changes the game. Drafts aren't saved, so a reload
  loses them.
- **The chart** is printed in rows of eight, over as many sheets as it takes, with names of 7 points or
  more on A4 and Letter. A thread between two rows hangs from each of its knots and ends in a tag, such
  as "Overturned by No. 9" at one end and "Overturns No. 8" at the other. On screen it's one row,
  which opens with the latest ruling between its edges, and doesn't move the page.
- **Choosing a knot** picks out its threads, to earlier rulings and later ones, and the knots at their
  far ends. It fades the rest, and offers to go to the casebook entry. Choosing it again restores them.
  The choice isn't saved or printed. Tab or the arrows reach a knot, and Enter or Space chooses it. Tab
  then goes to the offer.
- **In a high-contrast theme,** the chart takes the theme's colours. Names stand out by 4.5 to 1, and
  threads and the keyboard's ring by 3 to 1, unless they've been faded. "Followed" is a thin line,
  "Distinguished" a dashed one and "Overturned" a thick one, and a chosen knot has a thick rim.

### Saving

- **While the game on show isn't the one that a reload would open,** the top of every room says so, and
  that can't be dismissed. Play goes on. Once there's room, your next change saves everything. A change
  is signing, taking back, standing again or pulping.
- **Unsaved changes last only until another tab saves.** Its game wins, and the two are never merged.
  This tab follows it, says that its own changes were dropped, and saves as usual from then on. That
  message stays until your next change in this tab, or a reload. If the other tab has saved the very
  same game, nothing is lost and nothing is said.
- **Nothing is pulped if another tab has changed the game** since you were asked. The page says so at
  its top, as it does for taking back. For both, a game that was changed and then put back exactly as it
  was counts as unchanged.
- **A save that can't be read gives an empty book,** with a notice, even in a tab that's already open.
  The next save copies its text to the key "season.unread", or "season.unread.2" and so on, and fails
  if there's no room for that.
- **A save with more in it than this release reads** is opened. The next save copies its text to the key
  "season.replaced", over any earlier copy, if there's room.
- **The first release's game** is opened only when there's no newer save at all.
- **A browser has no lock on its storage,** so if two tabs save within a few milliseconds, one's change
  can be lost without a word.

### Taking back

- **The latest ruling can be taken back** from the foot of any room, after a question that names it. It
  goes without trace, its number is used again, and whatever it overturned or reopened is in force
  again. That's saved as a signing is, and the ruling before can then be taken back in the same way.
- **Its dispute is back on the table,** in the committee room, with the draft as it was signed. The other
  side's draft is blank. The returned draft isn't saved, and shows only in that tab.
- **Taking back stops at the start of the current season.** The members chose its disputes from the
  rulings before it, so taking one of those back would break either rule 5 or rule 7. The offer is still
  there, and pressing it says why not, without asking. A season's last ruling can be taken back at its
  meeting, until you stand again.
- **Nothing is taken back if another tab has changed the game** since you were asked, even if the latest
  ruling has the same number. The page says so at its top, until the game next moves on.

### Later seasons

- **Standing again** is offered at the general meeting, unless nobody has a dispute to bring or the
  fifth season has ended. It keeps the casebook and the trophy, and is saved as a signing is. "Pulp the
  casebook" wipes everything, after asking.
- **Each member aims one dispute** at a ruling in force that they lost. A ruling's *bare case* is its
  deciding facts and the facts that were against it. A *try-on* has just that, and its two members swap
  sides. A *loophole* has one new opposing fact as well, and they keep their sides. The page calls the
  bare case "the facts in that ruling's wording".
- **They choose in turn,** and are heard in that order: Mrs Pargeter, Major Blount, Lady Thrupp, Mr
  Okafor, Dr Nair, Young Kevin. The first, third and fifth prefer try-ons, and the others loopholes. Each
  takes the first that they find of that kind, or else of the other, or brings none. They search their
  defeats from the highest number down, and try extra facts in the Final's order. They skip the facts
  of any other dispute, from any season, and a loophole that a ruling in force binds.
- **A dispute is still heard if its ruling has fallen.** The hearing says so, and the member who
  brought it stops arguing from that ruling.
- **There's one casebook.** Results from any season can be reopened, and are reheard first, earliest
  dispute first, on their old facts. A season ends when every dispute so far has a result.
- **A rehearing belongs to the season that it's signed in,** for the casebook's headings and for the
  meeting's figures and reputation. Its name goes on the dispute's old plate. "Were overturned" counts
  what that season's rulings overturned, however old. The leading case comes from the whole book.
- **A dispute's title, prize and date** go by its season and who brought it. Its story and its picture
  are put together from its facts.
- **The trophy** gains a tier for each season. Its names are never under 12 pixels.

## Limits

- After a crash, an older game can show for a moment, and a change in that moment loses the newer one.
- The page can't get back a save that's been set aside, and a release from before the later seasons can
  replace a newer game.
- Standing again doesn't ask first.
- In a window as small as 320 by 200, the member's reply hides the facts in "What's different?".
- A pronoun in the Pillar Box, and one in the Snowman, can be misread.

## What's proved

The proofs are about the game's rules, and [stop short of what's on screen](#where-the-proofs-stop).

**Precedent.** These hold for any facts and any run of decisions, within a season or across several.

- **Rule 1.** A ruling binds exactly as the rule says, and is labelled "Binding" exactly then. So it
  binds any case that's at least as strong, and there's a real difference to point to exactly when it
  doesn't bind. It's labelled "A stretch" exactly when a deciding fact is missing.
- **Rule 2.** Every citation is a ruling in the book, in force, on the member's side, cited once, and
  with a deciding fact in common with the case. None whose deciding facts are all present is left
  out. A member has one stretch at most, chosen as "What's cited" says.
- **Rule 3.** Overturning a ruling lists exactly the later standing results that relied on it, directly
  or through another, once each. Signing takes those and the overturned rulings out of force, and
  changes no other ruling.
- A ruling is recorded as standing exactly when it's in force. Otherwise its record names the one later
  ruling that brought it down, and whether it was overturned or reopened.
- A ruling distinguishes exactly those of the loser's citations that it leaves standing. It has given
  a real difference from each, and none of them binds.
- No verdict goes against a ruling that binds the case and stays in force, and no case could ever be
  bound both ways. No result is left standing on a ruling that has fallen, and no ruling counts a
  reason or an overturning twice.
- You're never forced to overturn. A verdict with a fact for it, and no binding ruling against it, is
  accepted if you mark every fact for it and point out what's missing. If each side has a fact, at
  least one verdict is like that.

**Seasons.** These hold for any game that can be played.

- A decision is judged on the facts of the earliest dispute that has no result, so reopened disputes
  come before new ones. It's refused just when it has no sound reason, marks a fact or overturns a
  ruling twice, leaves a loser's citation unanswered, overturns a ruling that the loser didn't cite, or
  comes after the season's end. A refusal changes nothing.
- A dispute never has two standing results, and the season ends just when each has one.
- Standing again is accepted just when a season before the fifth has ended and somebody has a dispute to
  bring. It leaves the book as it was, and a refusal changes nothing.
- **Rule 5.** Signing, taking back and standing again never remove a dispute, or change its facts or its
  members. Disputes are added only as a season opens.
- **Rule 6.** As a season opens, each new dispute is aimed at a ruling in force that its member lost. A
  try-on has that ruling's bare case, with the sides swapped, and is bound by it. A loophole has one new
  opposing fact as well, with the sides kept, and no ruling then in force binds it. No two disputes,
  from any seasons, have the same facts, and each has two different members and a fact for each side.
- The members bring one dispute each at most, in their order. Each takes the first that "They choose in
  turn" gives them, and brings none only if there's none left to find.
- **Rule 7.** Taking back a ruling gives exactly the book and disputes that there were before it was
  signed, and returns the decision as it was signed. It's accepted just when a ruling has been signed in
  the current season, and a refusal changes nothing.
- **Rule 8.** Signing the returned decision is accepted, and gives exactly the game that there was
  before it was taken back.
- The list to be saved has every decision in the book, and each time that you stood again. Loading that
  list gives the same game, with the same disputes.
- Every draft that can be signed has a reach. It counts each dispute that would be left with no result,
  once, as new or as a rehearing, and never the one on the table. It counts one as bound exactly when
  the ruling, while it's in force, would be cited there as Binding.

**Saving.** These hold for any saved text and any game.

- **Rule 9.** A change counts as saved only if the browser has accepted the whole game's text. When a tab
  takes in a save, unsaved changes stay unless the saved game has changed, and then that game wins. The
  tab records a drop exactly when that has cost it unsaved changes, and no later save clears the record.
- **Rule 11.** If there's a newer save, what's opened doesn't depend on the first release's. It's the
  game in that save, or an empty book if that can't be read.

**The page.** These rest on Stet's experimental model of a page.

- Pulping and taking back happen only after you've said yes to a question. Only those two, signing and
  standing again write to the saved game.
- **Rule 10.** Each of those four goes ahead only after a check that the game is unchanged has passed.
  For pulping and taking back, that's a check against the game that the question handed over.
- Choosing a verdict never loses the draft that was on show, and brings back that side's if it was set
  aside. Letting a ruling stand withdraws that overturning and changes nothing else. Signing leaves
  neither draft behind.
- At the moment that it finishes, taking back has left one draft, on show, or else a reason why it
  couldn't, and a refused pulping has left its reason. A change from another tab can clear those
  straight away.

### Where the proofs stop

- **At the screen.** It's only tested that the page shows the rules' answers: that it has the same
  facts and members for each dispute, gives the prize to the right one, words the reach correctly, and
  shows each room as it was once a ruling is taken back.
- **At the buttons.** It's only tested that clicks build the draft that you meant, that signing enters
  just that draft, that a question hands over the game as it was when you were asked, and that taking
  back removes that game's latest ruling and shows its draft.
- **At the browser's storage.** It's only tested that the saved list reads back from its text, that a tab
  hears of another's save and reads the storage before each change, that a damaged text is kept, and
  that the warning and the message about dropped changes show when they should.
- **At the data.** The claims take as given the first twelve disputes, the side that each fact favours,
  and the order of the facts and of the members.
- **At a panic.** The claims are about calls that return. An index or a sum that the compiler can't prove
  safe, such as the position of a ruling that a view asks about, is checked at run time.

## What's only tested

- That the page shows the rules' answers, and signs what you drafted. A plain model, which shares none
  of the rules' code, draws seasons of up to forty rulings, with any facts marked.
  - In thirty, a decision that reopens results is made by clicking. The cards, the draft's reach and
    each overturning dialog have to match the model, and signing has to bring down just what the dialogs
    said.
  - In twelve, the casebook, the number of threads in the chart, the names and asterisks on the trophy,
    and the figures at the general meeting have to match it.
  - In sixteen, forty moves are made at random with every button that drafts, on both sides, and with
    some signings, takings back, new seasons and rulings from another tab. After each, the marks, the
    cards and the reach have to be those of the model's draft on show, and signing has to save just that
    draft.
  - In one of each season, a ruling that reopens results is taken back and signed again. Each room has
    to read as it did before, both times.
  - The first two are done in later seasons too, with eight decisions that reopen an earlier season's
    results, and with a meeting of each season.
  - The rules themselves are compared with it on many more, of up to eighty rulings and five seasons,
    along with the disputes that are brought.
- That each of the 24 later stories tells just its facts, for all 1,024 sets of them. That goes by
  telltale words, such as "Vicar" and "off the green". No two disputes can share a title or a prize. In
  the 19 later disputes of a lenient game, each picture draws just its facts, apart from the trail,
  which is checked in 11 others. Whether the stories and speeches read well was only checked by reading
  some.
- Which rulings count as a season's, for its heading and its meeting. On A4 and Letter, a lenient game's
  five headings are each printed on the same sheet as their first entry.
- That pressing the offer twice, or in a tab that's out of date, opens no further season.
- That nothing is taken back if another tab has changed the game since the question, heard or unheard,
  and that a double click takes back one ruling and leaves its draft alone, in five sizes of window.
- That two tabs keep to "Saving". In twelve runs, forty moves are made at random in either tab, with
  questions left open, storage that fills and empties, and saves that go unheard or are damaged. After
  each, the save has to match a plain model, and so do the casebook, warning and message of each tab
  that has no question open. One run by script is on storage that's really full.
- That the chart's names, threads, ring and key keep to "In a high-contrast theme", in all three charts
  and with each knot chosen. That's in the dark and light themes that Chromium emulates.
- That the trophy's names and prizes are whole, uncovered and at least 12 pixels, in six sizes of window.
- That choosing a knot picks out just its threads, by pointer or keyboard, that its offer leads to its
  entry from all three charts, and that the printed sheets are the same with a knot chosen.
- A ruling's wording, where the chart's threads go, the reputation and the leading case, on
  seasons picked by hand.
- That a season reads back from its JSON, as does one that the first release saved. If a save can't
  be read, or has a decision which would be refused, the page says so and keeps its text.
- That signing, taking back, standing again and pulping all outlast a browser that's killed two seconds
  later. Tests also cover full storage, a second tab, a draft that has gone stale, double clicks and
  random clicks.
- That the rooms fit a phone. In six sizes of window, each dialog opens at its heading, and the control
  that the keyboard is on is in sight. Text outside the drawings stands out from its background.
- That the first season can be finished from any point without more overturning.
- That the bowl, in the first twelve disputes and eleven later ones, rolls once along its trail from
  the mat to the jack, and again when asked, and that it stays still for someone who prefers less
  motion.
- That the chart opens at the latest ruling and scrolls back to the first, in forty announcements at two
  widths and in the Casebook at seven.
- That the button prints, and that the printed casebook has every entry, the whole chart and no
  buttons. No entry of one full season is split between sheets of A4 or Letter.
- That the printed chart has each knot once, whole and at 7 points or more, in seasons of 1 to 500
  rulings. That's read from PDFs on A4 and Letter, upright, on their side and with margins of an inch.
  Each thread can be traced from both of its knots, and in three drawn seasons the tags match the model.

The drawings were otherwise only checked by eye.

slow/plant_mistakes.py plants 54 mistakes, one at a time, and each is caught. Six stand for those that
once got past the tests. The originals weren't recorded, so these were worked out from the tests that
were added for them.

## Where things are

In site/src, the rules are `precedent`, `rulings`, `argument`, `book`, `challenges` and `season`, best
read in that order. `reach` works out what a draft would bind. The first season's stories are in
`disputes`, and `stories` makes the later ones from yarns/. `saves` reads and writes the browser's
storage, `game` sets the season on show beside the saved one, and `desk` has that and the two drafts.
The screens are in views/, and the drawings in art/. The model is model.tests, and the scripts
that drive the built site are in site/test.

A season is saved as every decision so far, with a null wherever you stood again, and is loaded by
making them again. A later season's disputes aren't saved, but chosen again in the same way. So saved/
has a copy of the rules, and after an edit to their code Stet tries to prove that old seasons still
load the same. That can take ten minutes. A new claim on the type `Book` or `Season` sets it off too,
and has to be vouched for. See `stet doc SCHEMAS.confirm`. Taking back drops the last decision from that
list and loads the rest, so it adds nothing to the save.

The first release saved in the area `:local`, and the page now saves in `:unsent`. The older save is
never changed. A release from before there were later seasons can't read a save that has one, and sets
it aside.

The page uses Stet's look, icons, tabs, dialogs and list keys. It leaves out extra/data_table, since
nothing here is a table; extra/tree_view, since a ruling can hang on several others; extra/diff_view,
since spotting the difference is the player's job; extra/zoomable, since the chart only needs to scroll
sideways; extra/undo, since its history wouldn't outlast a reload, and the save has every step already;
and toasts and tooltips, since what they would say stays on the page. It doesn't save through
`storage.slot`, since a slot whose save has failed stops following other tabs.
