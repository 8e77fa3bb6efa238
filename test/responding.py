#!/usr/bin/env python3
"""Checks in Chromium that nothing an adviser sends freezes a conversation's page.

This needs the built server, which draws a first screen that the script then takes over.
"""
import os, random, statistics, uuid
import chromium
from served import play

LONGEST_PAUSE = 5  # in seconds


def filled(unit):
    return (unit * 5000)[:5000]


def revised(asker, adviser, before, after):
    """The asker has an answer up, and is sent two revisions. Returns the id and the subject."""
    subject = uuid.uuid4().hex
    id = asker.call("conversations/ask", subject=subject, message="m")
    adviser.call("advisers/pick_up", id=id)
    adviser.call("conversations/settle", id=id, posts_seen=2)
    up, first, second = [{"topic": "pay", "question": "When?", "answer": it} for it in ["Soon.", before, after]]
    adviser.call("drafts/propose", id=id, change={"now": up})
    asker.call("drafts/approve", id=id, seen=asker.call("conversations/thread", id=id)["proposal"])
    adviser.call("drafts/propose", id=id, change={"was": up, "now": first})
    adviser.call("drafts/propose", id=id, change={"was": first, "now": second})
    return id, subject


def compare(tab, draft):
    tab.click("Public version")
    tab.click("What has changed")
    tab.wait_until("document.querySelector('details[open] :is(ins, del)')")
    assert tab.texts(".draft .written") == [draft]


def take_down(tab, asker, id):
    tab.click("Take it down")
    tab.click("Take it down now")
    tab.wait_until("!document.querySelector('.published')")
    assert asker.call("conversations/thread", id=id).get("published") is None


def check_pause(name, pause):
    print(f"{name}: {pause:.1f} s", flush=True)
    assert pause < LONGEST_PAUSE


def repetitive_drafts(asker, adviser):
    with chromium.open_tab() as tab:
        for units in [("!,", "?,"), ("a,", "b,"), ("一的", "二的")]:
            before, after = map(filled, units)
            for way in ["by address", "from the list"]:
                id, subject = revised(asker, adviser, before, after)
                if way == "by address":
                    tab.load(asker, f"/conversations/{id}")
                else:
                    tab.load(asker, "/questions")
                    tab.click(subject)
                compare(tab, after)
                take_down(tab, asker, id)
                check_pause(f"{units} {way}", tab.longest_pause())

            id, _ = revised(asker, adviser, before, after)
            tab.load(adviser, f"/conversations/{id}")
            compare(tab, after)
            check_pause(f"{units} for the adviser", tab.longest_pause())


# What's costly to compare, to search for words in, or to lay out. "ﷺ" is read as 18 characters.
AWKWARD = ["!", "?", ",", " ", "\n", "a", "b ", "Li ", "的", "一", "א", "ﷺ", "\u0301", "\u0316", "\u200b", "👩\u200d"]
LISTED = ["的", *("li" + "." * i for i in range(24)), *("ل" + "." * i for i in range(24))]


def drawn_texts(seed):
    """Gives a function that makes texts of the greatest length, all from the same few pieces."""
    draw = random.Random(seed)
    pieces = draw.sample(AWKWARD, draw.randint(2, 4))
    return lambda: filled("x" + "".join(draw.choices(pieces, k=5000)))


def worst_texts():
    """The same for the slowest that have been found by hand."""
    draw = random.Random(0)
    return {
        "marks": lambda: "".join(draw.choices("!?,.", k=5000)),
        "marks among different words": lambda: "".join(chr(0x4E00 + i) + draw.choice("!?,.;") for i in range(2500)),
        "many scripts": lambda: "".join(chr(draw.randrange(0x100, 0x2000)) for _ in range(5000)),
        "lines": lambda: filled(draw.choice("abcdefgh") + "\n"),
        "forbidden words": lambda: filled(f"的{chr(0x4E00 + draw.randrange(1000))}"),
        "two directions": lambda: filled(draw.choice("abcdefgh") + "א"),
        "accents": lambda: draw.choice("abcdefgh") + filled("\u0301\u0316")[1:],
        "long readings": lambda: draw.choice("abcdefgh") + filled("ﷺ")[1:],
        "one name in many spellings": lambda: "x " + " ".join(
            "".join(draw.choices("AÁÀÂÄ", k=5)) + "ﷺ" * 55 for _ in range(81)
        ),
    }


def pause_over(tab, asker, adviser, before, after, messages):
    id, _ = revised(asker, adviser, before, after)
    asker.call("drafts/change_words", id=id, added=LISTED, removed=[])
    for message in messages:
        adviser.call("conversations/reply", id=id, message=message)

    tab.load(asker, f"/conversations/{id}")
    compare(tab, after)
    assert "".join(tab.texts(".draft mark")).count("的") == after.count("的")
    take_down(tab, asker, id)
    return tab.longest_pause()


def middle_pause_over(*case):
    """Chromium asks another process for a font for each new character, some 6,000 times for "many scripts".

    Those waits vary with the machine, so this takes the middle of three tries. Each has a new
    browser, since a used one would remember the fonts.
    """
    pauses = []
    for _ in range(3):
        with chromium.open_tab() as tab:
            pauses.append(pause_over(tab, *case))
    return statistics.median(pauses)


def any_texts(asker, adviser):
    """Both drafts and a whole page of messages are awkward, and the list of words is full."""
    with chromium.open_tab() as tab:
        for name, text in (worst_texts() | {f"seed {i}": drawn_texts(i) for i in range(4)}).items():
            before, after = text(), text()
            while after == before:
                after = text()
            case = asker, adviser, before, after, [text() for _ in range(100)]
            check_pause(name, middle_pause_over(*case) if name == "many scripts" else pause_over(tab, *case))


if chromium.PATH is None:
    open(os.environ["SKIP_FILE"], "w").write("Chromium isn't installed.")
else:
    play(repetitive_drafts)
    play(any_texts)
