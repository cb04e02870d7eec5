#!/usr/bin/env python3
# Runs the built program on far more than one career's records: 500 books, each sent to 60 of 3,000
# editors, and all of them still active.
import json
import os
import subprocess
import time

BOOKS, EDITORS, SUBMISSIONS, READERS = 500, 3000, 60, 3


def post(editor):
    return {"publisher": f"P{editor // 30}", "division": f"D{editor // 3}", "rule": "one_per_division"}


def write_publishers():
    with open("publishers.txt", "w") as file:
        print("agent: Maya", file=file)
        for editor in range(EDITORS):
            if editor % 30 == 0:
                print(f"publisher: {post(editor)['publisher']}\nrule: one per division", file=file)
            if editor % 3 == 0:
                print(f"division: {post(editor)['division']}", file=file)
            print(f"editor: e{editor}\nname: Editor {editor}", file=file)


def write_records():
    books = {}
    for book in range(BOOKS):
        entries = []
        for count in range(SUBMISSIONS):
            editor = (book + count * 3) % EDITORS
            entries.append({"on": "2020-01-01", "event": {"submitted": [f"e{editor}", post(editor)]}})
            if count >= READERS:
                entries.append({"on": "2020-02-01", "event": {"declined": f"e{editor}"}})
        details = {"title": f"Book {book}", "author": "Ida", "genres": [], "round_size": 5}
        books[f"b{book}"] = {"details": details, "entries": entries}
    with open("records.json", "w") as file:
        json.dump({"books": books}, file)


def rounds(*arguments):
    start = time.monotonic()
    output = subprocess.run([os.environ["PROGRAM"], *arguments], stdout=subprocess.PIPE, text=True, check=True).stdout
    print(f"{' '.join(arguments)}: {time.monotonic() - start:.2f} s")
    return output


write_publishers()
write_records()
first = rounds("run")
assert first.count("Next round:") == BOOKS
assert first.count("\nDear ") == BOOKS * READERS
assert rounds("letters").count("\nDear ") == BOOKS * READERS
rounds("offered", "b0", "e0")
assert rounds("run").count("\nDear ") == READERS - 1
assert rounds("editors", "b0").count("has declined it") == SUBMISSIONS - READERS
assert "struck out" in rounds("strike", "b0", "5")

# Every publisher is renamed, which holds back each book until its readers are followed.
with open("publishers.txt") as file:
    renamed = file.read().replace("publisher: P", "publisher: New P")
with open("publishers.txt", "w") as file:
    file.write(renamed)
assert rounds("run").count("isn't in publishers.txt") == BOOKS - 1  # b0 has an offer.
assert " yes: " not in rounds("editors", "b1")
for count in range(READERS):
    rounds("follow", "b1", f"e{1 + count * 3}")
assert "Next round:" in rounds("run", "b1")


# Every reader is chased, on past days, until she goes quiet. Marking the letters sent would take a
# command for each book, so all but one book's are marked in the file.
def mark_sent(day, letter):
    first_draft = 2 * SUBMISSIONS - READERS + 1 + letter * 2 * READERS
    numbers = range(first_draft, first_draft + READERS)
    with open("records.json") as file:
        records = json.load(file)
    for book in range(1, BOOKS):
        records["books"][f"b{book}"]["entries"] += [{"on": day, "event": {"letter_sent": n}} for n in numbers]
    with open("records.json", "w") as file:
        json.dump(records, file)
    rounds("sent", "b0", *map(str, numbers), "--on", day)


write_publishers()
write_records()
assert rounds("run", "--on", "2020-03-01").count("Subject: Following up") == BOOKS * READERS
mark_sent("2020-03-01", 0)
assert rounds("run", "--on", "2020-04-01").count("Subject: Still considering") == BOOKS * READERS
mark_sent("2020-04-01", 1)
assert rounds("run").count("Gone quiet") == BOOKS
rounds("extend", "b0", "e0", "2999-01-01")
assert rounds("run").count("Out with:") == 1

# Every quiet reader invites a revision and is sent it, both backdated to before her letters.
with open("records.json") as file:
    records = json.load(file)
for book in range(1, BOOKS):
    for editor in range(book, book + READERS * 3, 3):
        events = [{"invited": f"e{editor}"}, {"submitted": [f"e{editor}", post(editor)]}]
        records["books"][f"b{book}"]["entries"] += [{"on": "2020-02-01", "event": event} for event in events]
with open("records.json", "w") as file:
    json.dump(records, file)
output = rounds("run")
assert output.count("Subject: Following up") == (BOOKS - 1) * READERS
assert output.count("Gone quiet") == 1  # That's b0.

# Everyone who declined has invited a revision, so no round has anyone from their divisions.
write_records()
with open("records.json") as file:
    invited = file.read().replace('"declined"', '"invited"')
with open("records.json", "w") as file:
    file.write(invited)
output = rounds("run")
assert output.count("Invited a revision:") == output.count("Next round:") == BOOKS
assert f"Next round:\n  e{SUBMISSIONS * 3} " in output.split("\nb1: ")[0]

# A sale is undone, and a strike brings it back beside a colleague.
rounds("offered", "b0", "e0")
rounds("accept", "b0", "e0")
number = rounds("withdraw", "b0", "e0", "--anyway").split()[0].lstrip("#")
rounds("submit", "b0", "e1")
assert rounds("strike", "b0", number).endswith("\ne1 has it too, against a publisher's rule.\n")

# Every editor is away, and then she's back.
write_publishers()
write_records()
with open("publishers.txt") as file:
    away = file.read().replace("\nname:", "\naway until: 2999-01-01\nname:")
with open("publishers.txt", "w") as file:
    file.write(away)
output = rounds("run")
assert output.count(", away until 2999-01-01") == BOOKS * READERS
assert output.count("nobody suitable is free") == BOOKS and "Dear " not in output
output = rounds("editors", "b0")
assert output.count(", but away until 2999-01-01") == output.count(" yes: ") > 0
assert rounds("letters").startswith("No drafts")
with open("publishers.txt", "w") as file:
    file.write(away.replace("2999-01-01", "2020-03-01"))
assert rounds("run") == first
