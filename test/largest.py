#!/usr/bin/env python3
"""Runs the largest inputs through the built server, which is given little memory."""
import time
from concurrent.futures import ThreadPoolExecutor
from served import Person, play

WORDS = [f"{i:02}".rjust(60, "é") for i in range(49)]  # The asker's name is the fiftieth.
WORDING = {"topic": "pay", "question": "q" * 200, "answer": "é" * 4998 + " z"}


def publish(asker, adviser, wording=WORDING):
    id = asker.call("conversations/ask", subject="s" * 120, message="é" * 5000)
    adviser.call("advisers/pick_up", id=id)
    adviser.call("conversations/settle", id=id, posts_seen=2)
    asker.call("drafts/change_words", id=id, added=WORDS, removed=[])
    adviser.call("drafts/propose", id=id, change={"now": wording})
    asker.call("drafts/approve", id=id, seen=asker.call("conversations/thread", id=id)["proposal"])
    return id


def repeat(count, step):
    with ThreadPoolExecutor(16) as pool:
        list(pool.map(lambda _: step(), range(count)))


def longest_answers(asker, adviser):
    ids = [publish(asker, adviser) for _ in range(200)]
    asker.call("drafts/take_down", id=ids[0])
    assert len(adviser.call("inbox/desk")) == 200

    start = time.monotonic()
    assert adviser.call("answers/browse", search="z " * 100, order="newest", page=1)["total"] == 199
    print(f"The longest search took {time.monotonic() - start:.2f} s.")

    # Each of these short words is at 5,000 places in the answer, and is touched at every one.
    short_words = ["é" * (1 + i % 3) + "." * (i // 3) for i in range(49)]
    asker.call("drafts/change_words", id=ids[1], added=short_words, removed=WORDS)
    assert asker.call("conversations/thread", id=ids[1])["published"]["wording"] == WORDING


def most_groups(asker, adviser):
    """The longest search brings in all 1,000 entries, and each nearly fits at every word of 200 answers."""
    for _ in range(200):
        publish(asker, adviser, {"topic": "pay", "question": "1 " * 100, "answer": "1 " * 2498 + "jury"})
    terms = [chr(0x4E00 + i) for i in range(100)]
    for i, term in enumerate(terms):
        near_misses = ["1 " * 18 + f"{9 * i + j:04}" for j in range(8)]
        adviser.call("groups/add", entries=[term, *near_misses, "1 " * 18 + "jury"])
    assert len(adviser.call("groups/list")) == 100

    search = " ".join(terms) + " "
    start = time.monotonic()
    shelf = asker.call("answers/browse", search=search, order="best_match", page=1)
    print(f"The longest search, with the most groups, took {time.monotonic() - start:.2f} s.")
    assert shelf["total"] == 200
    assert shelf["answers"][0]["highlights"]["answer"] == [{"start": 4960, "end": 5000}]
    assert len(asker.call("answers/related", typed=search)) == 3


def most_retired(asker, adviser):
    """All of 200 answers of the most bytes are retired, listed, and put back."""
    wording = {"topic": "pay", "question": "𠀀" * 200, "answer": "𠀀" * 5000}
    threads = [asker.call("conversations/thread", id=publish(asker, adviser, wording)) for _ in range(200)]
    ids = [thread["published"]["public_id"] for thread in threads]
    for id in ids:
        adviser.call("answers/retire", id=id, seen=wording, reason="𠀀" * 1000)

    start = time.monotonic()
    listed = adviser.call("answers/recently_retired")
    print(f"Listing the longest retired answers took {time.monotonic() - start:.2f} s.")
    assert listed == [{"id": id, "wording": wording} for id in reversed(ids)]

    asker.call("drafts/change_words", id=threads[0]["id"], added=["𠀀" * 60], removed=WORDS)
    asker.call("drafts/take_down", id=threads[1]["id"])
    for id in ids[2:]:
        adviser.call("answers/put_back", id=id, seen=wording)
    assert adviser.call("answers/recently_retired") == []
    assert asker.call("answers/browse", search="", order="newest", page=1)["total"] == 198


def long_conversation(asker, adviser):
    """An adviser can't bury the asker's Take it down under 80 MB of messages."""
    id = publish(asker, adviser)
    repeat(4000, lambda: adviser.call("conversations/reply", id=id, message="𠀀" * 5000))
    assert asker.call("inbox/attention") == {"asked": 1, "desk": 0}
    assert [row["id"] for row in asker.call("inbox/asked") + adviser.call("inbox/desk")] == [id, id]
    assert asker.call("conversations/thread", id=id)["published"]["wording"] == WORDING
    assert adviser.call("conversations/asker_email", id=id) == "priya@example.com"
    secret = asker.call("drafts/new_take_down_link", id=id)
    asker.call("drafts/take_down", id=id)

    adviser.call("drafts/propose", id=id, change={"was": WORDING, "now": WORDING})
    asker.call("drafts/approve", id=id, seen=asker.call("conversations/thread", id=id)["proposal"])
    Person().call("drafts/take_down_by_link", secret=secret)
    assert asker.call("conversations/thread", id=id).get("published") is None


def many_questions(asker, adviser):
    """An employee can't shut the team out with thousands of questions that have the longest lists."""
    def ask():
        id = asker.call("conversations/ask", subject="s" * 120, message="m")
        asker.call("drafts/change_words", id=id, added=[word.replace("é", "𠀀") for word in WORDS], removed=[])

    repeat(6000, ask)
    assert adviser.call("inbox/attention") == {"asked": 0, "desk": 6000}
    assert len(adviser.call("inbox/desk")) == 6000


play(longest_answers)
play(most_groups)
play(most_retired)
play(long_conversation)
play(many_questions)
