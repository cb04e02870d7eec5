#!/usr/bin/env python3
# Runs the built program on far more than one career's records: 500 books, each sent to 60 of 3,000
# editors, and all of them still active.
import json
import os
import subprocess
import time

BOOKS, EDITORS, SUBMISSIONS, READERS = 500, 3000, 60, 3


def post(editor):
    return {"publisher": f"P{editor // 30}", "division": f"D{editor // 3}", "rule": "one_per_division"}


def write_publishers():
    with open("publishers.txt", "w") as file:
        print("agent: Maya", file=file)
        for editor in range(EDITORS):
            if editor % 30 == 0:
                print(f"publisher: {post(editor)['publisher']}\nrule: one per division", file=file)
            if editor % 3 == 0:
                print(f"division: {post(editor)['division']}", file=file)
            print(f"editor: e{editor}\nname: Editor {editor}", file=file)


def write_records():
    books = {}
    for book in range(BOOKS):
        entries = []
        for count in range(SUBMISSIONS):
            editor = (book + count * 3) % EDITORS
            entries.append({"on": "2020-01-01", "event": {"submitted": [f"e{editor}", post(editor)]}})
            if count >= READERS:
                entries.append({"on": "2020-02-01", "event": {"declined": f"e{editor}"}})
        details = {"title": f"Book {book}", "author": "Ida", "genres": [], "round_size": 5}
        books[f"b{book}"] = {"details": details, "entries": entries}
    with open("records.json", "w") as file:
        json.dump({"books": books}, file)


def rounds(*arguments):
    start = time.monotonic()
    output = subprocess.run([os.environ["PROGRAM"], *arguments], stdout=subprocess.PIPE, text=True, check=True).stdout
    print(f"{' '.join(arguments)}: {time.monotonic() - start:.2f} s")
    return output


write_publishers()
write_records()
first = rounds("run")
assert first.count("Next round:") == BOOKS
assert first.count("\nDear ") == BOOKS * READERS
assert rounds("letters").count("\nDear ") == BOOKS * READERS
rounds("offered", "b0", "e0")
assert rounds("run").count("\nDear ") == READERS - 1
assert rounds("editors", "b0").count("has declined it") == SUBMISSIONS - READERS
assert "struck out" in rounds("strike", "b0", "5")

# Every publisher is renamed, which holds back each book until its readers are followed.
with open("publishers.txt") as file:
    renamed = file.read().replace("publisher: P", "publisher: New P")
with open("publishers.txt", "w") as file:
    file.write(renamed)
assert rounds("run").count("isn't in publishers.txt") == BOOKS - 1  # b0 has an offer.
assert " yes: " not in rounds("editors", "b1")
for count in range(READERS):
    rounds("follow", "b1", f"e{1 + count * 3}")
assert "Next round:" in rounds("run", "b1")
