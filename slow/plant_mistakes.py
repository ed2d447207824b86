#!/usr/bin/env python3
"""Plants mistakes in a copy of the project, one at a time, and fails if any gets past its check.

Run it from the project's top. Given words, it plants only the mistakes that have one in their name.
"""
import os
import shutil
import subprocess
import sys
import tempfile
from pathlib import Path
from typing import NamedTuple


class Mistake(NamedTuple):
    name: str
    file: str
    right: str
    wrong: str
    check: str


def test(module):
    return f"stet test site/src/{module}.tests"


def prove(function):
    return f"stet prove {function}"


def script(name):
    return f"stet build && SITE=site/tmp/site site/test/{name}.mjs"


MISTAKES = [
    # Mistakes in showing citations, overturnings and rehearings.
    Mistake("citations aren't in order of force", "views/citations.stet",
            "Int(rulings[position].precedent.force(dispute.facts))", "position", test("views/citations")),
    Mistake("the dialog names supports that aren't falling", "views/overturn.stet",
            "falling.has(earlier)", "falling.has(earlier) or earlier < position", test("views/overturn")),
    Mistake("reopened disputes count as new", "reach.stet",
            "heard.push(dispute) } else", "unheard.push(dispute) } else", test("reach")),
    Mistake("the loser looks pleased", "art/scene.stet",
            "given == side", "given != side", test("views/overturn")),
    Mistake("a new winner is said to keep the prize", "views/announcement.stet",
            "previous.map(it => desk.annals.winner(it)) == winner", "previous is not none", test("views/overturn")),
    Mistake("a rehearing names the first holder", "views/hearing.stet",
            "index).last()", "index).first()", test("views/overturn")),

    # Mistakes in the rules, which the proofs have to catch with no help from the tests.
    Mistake("reliance needs both of its grounds", "argument.stet",
            "cited.binds(facts) or cited", "cited.binds(facts) and cited", prove("Decision.relies_on")),
    Mistake("a reopened ruling is said to be in force", "rulings.stet",
            "  :reopened(by, cause.position)", "  if cause.position > 4 { :standing } else { :reopened(by, cause.position) }",
            prove("fate")),
    Mistake("a dispute is judged on another's facts", "season.stet",
            "enter(dispute, @cases[dispute]", "enter(dispute, @cases[min(dispute, 10)]", prove("Season.decide")),
    Mistake("a decision is saved without its missing facts", "season.stet",
            "@steps.push(decision)", "@steps.push(Decision { ..decision, missing: [] })", prove("Season.decide")),
    Mistake("loading skips a refused decision", "season.stet",
            "season.repeat(step) catch _ { return none }", "season.repeat(step) catch _ { continue }",
            prove("Season.from_stand_in")),
    Mistake("a stretch is cited twice", "argument.stet",
            "return [miss]", "return [miss, miss]", prove("citations")),
    Mistake("a stretch has nothing in common", "argument.stet",
            "and shared > most_shared", "and shared >= most_shared", prove("citations")),
    Mistake("an arguable ruling is called binding", "precedent.stet",
            "{ :arguable } else", "{ :binding } else", prove("Precedent.force")),
    Mistake("a reopened ruling is recorded as distinguished", "book.stet",
            "cited) is :distinguished(_)", "cited) is :distinguished(_) | :falls_with(_)", prove("Book.draft")),
    Mistake("a fallen ruling closes a loophole", "challenges.stet",
            "rulings.any(ruling => ruling.is_in_force and ", "rulings.any(ruling => ", prove("find_loophole")),
    Mistake("a member searches from their lowest defeat up", "challenges.stet",
            "in reverse 0..rulings.size", "in 0..rulings.size", prove("search")),
    Mistake("a member repeats a dispute that was just chosen", "challenges.stet",
            "choice_of(member, rulings, cases) else", "choice_of(member, rulings, earlier) else", prove("with_challenges")),
    Mistake("there's a sixth season", "season.stet",
            "@number() == last_season", "@number() > last_season", prove("Season.stand_again")),

    # Mistakes in showing a later season.
    Mistake("a stale offer is taken up", "desk.stet",
            "if @season.bar()", "follow_other_tabs()\n  if @season.bar()", test("views/meeting")),
    Mistake("the reputation goes by the whole book", "views/meeting.stet",
            "earned(signed)", "earned(desk.rulings)", test("views/meeting")),
    Mistake("a story has the wrong fact", "yarns/yarn.stet",
            "facts.has(:slow)", "facts.has(:tea)", test("stories")),
    Mistake("a knot's later threads aren't picked out", "art/threads.stet",
            "@from == position or @to == position", "@from == position", test("art/knitting") + " --only later"),
    Mistake("the entry that was looked up is outlined in print", "views/casebook.css",
            "@media screen {", "@media all {", script("printed_chart")),

    # Mistakes on the page that only show in some seasons.
    Mistake("the dialog forgets results after the twelfth", "views/overturn.stet",
            "relying_on(position)", "relying_on(position).filter(later => later < 12)", test("drawn_seasons")),
    Mistake("a card goes by facts that weren't marked", "views/citations.stet",
            "force = cited.precedent.force(dispute.facts)",
            "force = cited.precedent.force(if desk.disputes[cited.dispute].facts_for(cited.precedent.verdict)"
            ".all(fact => dispute.facts.has(fact)) { dispute.facts } else { List<Fact>() })", test("drawn_seasons")),
    Mistake("two distinctions earn no asterisk", "honours.stet",
            "not ruling.distinguished.is_empty()", "ruling.distinguished.size == 1", test("drawn_seasons")),
    Mistake("a stale draft is signed", "desk.stet",
            "is_done = change(", "follow_other_tabs()\n  is_done = change(", test("drafts") + " --only unheard"),

    # Mistakes in drafting.
    Mistake("letting one ruling stand spares those before it", "drafts.stet",
            "other != position", "other > position", test("views/overturn")),
    Mistake("following drops the facts that were marked", "drafts.stet",
            "for fact in cited.deciding { mark(fact, true) }",
            "if edit @on_show is some(draft) { draft.deciding = cited.deciding }",
            test("views/citations") + " --only following"),
    Mistake("the other side's draft outlasts its hearing", "drafts.stet",
            "= (draft, none)", "= (draft, @other_side)", test("drawn_drafts")),
    Mistake("the other side's draft loses its differences", "drafts.stet",
            "{ verdict }, @on_show)", "{ verdict }, @on_show.map(it => Decision { ..it, missing: [] }))", test("drawn_drafts")),
    Mistake("the other side's draft is signed", "desk.stet",
            "drafts.on_show else return", "drafts.other_side else (drafts.on_show else return)", test("drafts")),

    # Mistakes in taking back.
    Mistake("taking back is offered across a season's opening", "season.stet",
            "@steps.last() is some(some(_))", "@book.rulings.size > 0", prove("Season.take_back")),
    Mistake("taking back goes by the ruling's number alone", "desk.stet",
            "  @game.season == seen\n", "  @rulings.size == seen.book.rulings.size\n", test("taking_back")),
    Mistake("taking back goes by the game as it is after the question", "app.stet",
            "desk.take_back(seen)", "desk.take_back(desk.season)", test("taking_back")),
    Mistake("taking back loses the draft's differences", "drafts.stet",
            "= (draft, none)", "= (draft.map(it => Decision { ..it, missing: [] }), none)", test("taking_back")),
    Mistake("taking back keeps the other side's draft", "drafts.stet",
            "@other_side) = (draft, none) }",
            "@other_side, @kept) = (draft, if draft is none { none } else { @kept }, @other_side) }\n\n"
            "var kept: Decision? = none", test("drawn_drafts")),

    # Mistakes in saving.
    Mistake("a save that failed counts as saved", "saves.stet",
            "if not Storage.set_if_unchanged(:unsent, key, was.text, text) { return none }",
            "_ = Storage.set_if_unchanged(:unsent, key, was.text, text)", prove("write")),
    Mistake("another tab's next save takes away the word about dropped changes", "game.stet",
            "if not @is_saved() { @has_dropped = true }", "@has_dropped = not @is_saved()", test("drawn_tabs")),
    Mistake("a change is saved without looking for another tab's", "desk.stet",
            "  follow_other_tabs()\n  if not is_on_show", "  if not is_on_show", test("drawn_tabs")),
    Mistake("pulping goes by the game as it is after the question", "app.stet",
            "desk.pulp(seen)", "desk.pulp(desk.season)", test("drawn_tabs")),

    # Mistakes in the animation, the chart and printing.
    Mistake("the bowl rolls from half way", "art/scene.css",
            "offset-distance: 0%", "offset-distance: 50%", script("rolling")),
    Mistake("the bowl rolls despite reduced motion", "art/scene.css",
            "(prefers-reduced-motion: no-preference)", "screen", script("rolling")),
    Mistake("the bowl rolls only the first time", "views/hearing.stet",
            "@replays += 1", "@replays *= 2", script("rolling")),
    Mistake("a wide window scrolls short of the latest ruling", "art/knitting.stet",
            "widest_frame = 1100", "widest_frame = 9000", script("latest_ruling")),
    Mistake("a chosen knot's name is lost in a high-contrast theme", "art/knitting.css",
            '  .choice[aria-pressed="true"] rect { fill: transparent }\n', "", script("high_contrast")),
    Mistake("printing splits an entry", "views/casebook.css",
            "; break-inside: avoid", "", script("printing")),
    Mistake("printing never starts", "views/casebook.stet",
            "Window.print()", 'Window.scroll_to("top")', script("printing")),
    Mistake("printing shows a button", "views/casebook.css",
            "button { display: none }", "", test("views/casebook")),
    Mistake("printing cuts the chart off", "art/knitting.css",
            ".scroller { display: none }", "", test("views/casebook")),
    Mistake("the printed rows are too long to read", "art/printed_rows.stet",
            "printed_row_length = 8", "printed_row_length = 12", script("printed_chart")),
    Mistake("a tag is parted from its knot", "art/printed_rows.css",
            "; break-inside: avoid", "", script("printed_chart")),
    Mistake("a thread has a tag at only one end", "art/printed_rows.stet",
            "!= (first <= it.to < end)", "and it.to < first", script("printed_chart")),
]


def run(command):
    return subprocess.run(command, shell=True, text=True, stdout=subprocess.PIPE, stderr=subprocess.STDOUT)


def insist_on(command, complaint):
    result = run(command)
    if result.returncode != 0:
        sys.exit(f"{result.stdout}\n{complaint}")


def is_caught(mistake):
    path = Path("site/src", mistake.file)
    source = path.read_text()
    if source.count(mistake.right) != 1:
        sys.exit(f"{path} has no one place for this mistake: {mistake.name}")

    insist_on(mistake.check, f"`{mistake.check}` fails with nothing planted.")
    path.write_text(source.replace(mistake.right, mistake.wrong))
    insist_on("stet check", f"This mistake doesn't compile: {mistake.name}")
    result = run(mistake.check)
    path.write_text(source)

    print("caught:" if result.returncode else "MISSED:", mistake.name)
    verdicts = [line for line in result.stdout.splitlines() if line.startswith(("test:", "prove:")) or "Error" in line]
    print("  ", *verdicts[-1:], flush=True)
    return result.returncode != 0


def main(words):
    chosen = [it for it in MISTAKES if not words or any(word in it.name for word in words)]
    with tempfile.TemporaryDirectory() as folder:
        # With saved/ there, any edit to the rules would be refused, whether it was a mistake or not.
        shutil.copytree(".", folder, dirs_exist_ok=True, ignore=shutil.ignore_patterns(".git", "tmp", "saved"))
        os.chdir(folder)
        caught = sum(is_caught(mistake) for mistake in chosen)

    print(f"{caught} of {len(chosen)} were caught.")
    return 0 if caught == len(chosen) else 1


if __name__ == "__main__":
    sys.exit(main(sys.argv[1:]))
