# Rulings of the Bowls Club

You are Secretary of the Nether Quibbling Bowls Club. A bowl has rolled through the tea tent and come
back to win, and the rules say nothing. There are eleven more disputes like it, and the members write
down everything you say.

In each one, rule that the bowl counts or is dead, and mark the facts that mattered. Then answer
whatever is cited against you: **follow** it, **point to a real difference**, or **overturn** it and
reopen the old results. The season leaves an illustrated casebook, a much amended trophy and a
reputation. Signed rulings are saved in your browser, but an unsigned draft doesn't outlast a reload.

The page is HTML and SVG, written in Stet. Stet's pages are experimental, and this one has been tried
only in Chromium.

    stet run --watch    # serves it at http://127.0.0.1:8080, with Node 22.15 or later
    stet test           # a few of the tests need Chromium
    stet prove
    stet release        # writes the site to site/dist

## The rules

1. An earlier ruling binds when a new case has all its deciding facts and no new opposing ones.
2. Members cite only real rulings that are still in force.
3. Overturning a ruling lists exactly the later results that relied on it.

The brief leaves the rest open, and this is how it's settled here.

- **What's cited.** A member cites every ruling on their side whose deciding facts are all present.
  It's *binding*, or *arguable* if there's a new opposing fact. A member with none of those tries the
  nearest miss, as *a stretch*. You can't sign until you've answered all the loser's citations.
- **A real difference** is a deciding fact that's missing now, or a new opposing fact that you mark
  as having mattered.
- **A result relies on a ruling** that went the same way, if that ruling bound it or you marked all
  of that ruling's deciding facts. Its card says "Followed" before you sign. Reliance passes down a
  chain, and a result that followed two rulings is reopened if either falls.
- **Overturning** reopens the ruling's own dispute too. Reopened disputes are heard before new ones,
  and their old rulings can't be cited. A fallen ruling stays fallen, even if the one that overturned
  it is overturned.

## What's proved

These hold for any facts and any run of decisions, and not just for these twelve disputes.

- A ruling binds exactly as rule 1 says. So it binds any case that's at least as strong, and there's
  a real difference to point to exactly when it doesn't bind.
- Every citation is a ruling in the book, in force and on the member's side. None that binds is left
  out.
- The list for an overturning has exactly the standing results that followed the ruling, directly or
  through another, once each. Signing takes those and the overturned rulings out of force, and
  changes no other ruling.
- Nobody loses a case while a ruling that binds it their way stays in force, and no case could ever
  be bound both ways. No result is left standing on a ruling that has fallen.
- Any verdict that nothing binds against is accepted, if there's a fact for it, you mark all such
  facts, and you point out what's missing.
- A dispute never has two standing results, and the season ends just when each has one.
- The code that starts a new season runs only after you confirm it.

## What's only tested

- That the page passes the right case to those rules, and shows their answers: the citations, the
  list in the overturning dialog, a ruling's wording and reach, the casebook and its chart, the
  trophy, and the figures at the general meeting.
- That the definition of reliance above is the one in the code. The claims share that function, so a
  separate model checks it on generated cases.
- That a saved season reads back the same, and a damaged one gives a fresh season. Tests also cover
  full storage, a second tab, double clicks, random clicks and a phone's width.
- That a season can be finished from any point without more overturning.

The drawings were checked by eye. The bowl's animation and the printed casebook have no tests.

## Where things are

In site/src, the rules are `precedent`, `rulings`, `argument`, `book` and `season`, best read in that
order. The stories are in `disputes`, and `desk` has the saved season and the draft. The screens are
in views/, and the drawings in art/.

A season is saved as its decisions, and loaded by making them again. So saved/ has a copy of the
rules, and after an edit to their code Stet tries to prove that old seasons still load the same. That
can take ten minutes. See `stet doc SCHEMAS.confirm`.

The page uses Stet's look, icons, tabs and dialogs. It leaves out extra/data_table, since nothing
here is a table; extra/tree_view, since a ruling can hang on several others; extra/diff_view, since
spotting the difference is the player's job; extra/zoomable, since the chart only needs to scroll
sideways; and toasts and tooltips, since what they would say stays on the page.
