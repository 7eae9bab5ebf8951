#!/usr/bin/env python3
"""Loads ten busy years into the built program, with a thousand rules, and checks its table."""
import json
import os
import random
import string
import subprocess
from collections import Counter
from decimal import Decimal


def read_table(command):
    """Runs the program, and returns its table's amounts by title and month."""
    table = subprocess.run(command, stdout=subprocess.PIPE, text=True, check=True).stdout
    heading, *rows = table.splitlines()
    columns = heading.split()[1:]
    printed = {}
    for row in rows:
        title, *cells = row.rsplit(maxsplit=len(columns))
        for month, cell in zip(columns, cells):
            printed[title, month] = Decimal(cell.replace(",", ""))

    return printed


random.seed(1)
shops = sorted({"".join(random.choices(string.ascii_uppercase, k=12)) for _ in range(1200)})
category_of = {shop: 1 + index % 9 for index, shop in enumerate(shops[:1000])}
names = ["Card payment"] + [f"Kind{number}" for number in range(1, 10)]
months = [f"{year}-{month:02}" for year in range(2017, 2027) for month in range(1, 13)]

rules = [
    {"words": [shop], "amounts": "any_purchase", "like": [{"category": category, "amount": 1}]}
    for shop, category in category_of.items()
]

# The saved book has split orders that were returned item by item, so they add nothing to the table.
lines = []
split = [{"category": 1, "amount": 3000}, {"category": 7, "amount": 7000}]
for month in months * 10:
    order = {"month": month, "date": f"{month}-01", "description": "ORDER"}
    refunds = [{**order, "amount": -cents, "refund_of": len(lines)} for cents in (3000, 3500, 3500)]
    lines += [{**order, "amount": 10000, "parts": split}] + refunds

os.mkdir("book")
with open("book/book.json", "w") as book:
    json.dump({"categories": names, "rules": rules, "lines": lines}, book)

expected = Counter()
with open("history.csv", "w") as history:
    history.write("Date,Description,Amount\n")
    for month in months:
        for _ in range(250):
            shop = random.choice(shops)
            amount = Decimal(random.randint(-2000, 30000)) / 100
            day, reference = random.randint(1, 28), random.randint(1000, 999999)
            history.write(f"{month}-{day:02},{shop} #{reference} SALEM OR,{amount}\n")
            is_caught = shop in category_of and amount >= 0
            expected[names[category_of[shop]] if is_caught else "Undecided", month] += amount
            expected["= Statement total", month] += amount

# The second time, every line is already in the book.
for _ in range(2):
    command = [os.environ["PROGRAM"], "history.csv", "--book", "book", "--table"]
    printed = read_table(command)
    for key, amount in expected.items():
        assert printed[key] == amount, (key, printed[key], amount)

# With a month, all of the file's lines move there, and none is added.
subprocess.run(command + ["--month", "2027-01"], stdout=subprocess.DEVNULL, check=True)
with open("book/book.json") as book:
    saved = Counter(line["month"] for line in json.load(book)["lines"])

assert saved == Counter(line["month"] for line in lines) + Counter({"2027-01": 250 * len(months)})

# On a second card, every line is added again, and the first card's stay where they are.
second = subprocess.run(command + ["--card", "Amex"], capture_output=True, text=True, check=True)
assert "also on Main" in second.stderr, second.stderr
household = read_table([os.environ["PROGRAM"], "--book", "book", "--table"])
for month in months:
    total = expected["= Statement total", month]
    assert household["= Statement total", month] == household["on Amex", month] == total
    assert household["on Main", month] == 0

assert household["on Main", "2027-01"] == sum(household["on Amex", month] for month in months)

# Once every purchase on that card has been corrected, the file still adds nothing to it.
with open("book/book.json") as book:
    saved = json.load(book)

tipped = [line for line in saved["lines"] if line["card"] == "Amex" and line["amount"] > 0]
for line in tipped:
    line["old_amounts"] = [line["amount"]]
    line["amount"] = round(line["amount"] + 100, 2)

with open("book/book.json", "w") as book:
    json.dump(saved, book)

again = subprocess.run(command + ["--card", "Amex"], capture_output=True, text=True, check=True)
assert again.stderr.startswith("Added 0 lines."), again.stderr
assert f"Your correction stands for {len(tipped):,} lines" in again.stderr, again.stderr
