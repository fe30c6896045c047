#!/usr/bin/env python3
"""Writes the load that README.md times: nights.py FOLDER [ROWS].

It's a source, the rules, and a warehouse for each of four nights. The cutoff is 2026-12-30T00:00:00Z.
"""
import json
import os
import random
import sys
import time

folder = sys.argv[1]
count = int(sys.argv[2]) if len(sys.argv) > 2 else 10_000_000
rng = random.Random(1)

year_start, day = 1_767_225_600, 86_400
cutoff = year_start + 363 * day
firsts = "Ann Priya Chen John Maria Olu Kim Alexander Fatima Matthew Isabella Noah Yuki Omar".split()
lasts = "Lee Natarajan Wei Smith Garcia Adeyemi Park Johnson Khan Brown Rossi Williams Sato".split()
accented = "Müller Núñez Sørensen Dvořák Lefèvre Öztürk Wałęsa Björk".split()
streets = "Main St,Oak Avenue,Mill Lane,Harbour Road,Elm St,Station Road,Kings Way".split(",")
towns = "Leeds Springfield Austin Portland Lyon Utrecht Manchester".split()
statuses = "new paid shipped delivered returned cancelled".split()


def stamp(seconds):
    return time.strftime("%Y-%m-%d %H:%M:%S", time.gmtime(seconds))


def iso(seconds):
    return time.strftime("%Y-%m-%dT%H:%M:%SZ", time.gmtime(seconds))


def create(name, header):
    file = open(os.path.join(folder, name), "w", encoding="utf-8")
    file.write(header + "\n")
    return file


os.makedirs(folder, exist_ok=True)
columns = [
    {"name": "order_id", "kind": "decimal"},
    {"name": "customer_id", "kind": "decimal"},
    {"name": "customer", "kind": "text", "trim": True, "fold_case": True},
    {"name": "address", "kind": "text"},
    {"name": "status", "kind": "text"},
    {"name": "total", "kind": "decimal", "places": 2},
    {"name": "discount", "kind": "decimal"},
    {"name": "created_at", "kind": "time"},
    {"name": "updated_at", "kind": "time"},
]
header = [column["name"] for column in columns]
rules = {
    "key": ["order_id"],
    "cutoff_column": "updated_at",
    "day_column": "created_at",
    "columns": columns,
    "warehouse": {"separator": "|", "missing": ["NULL"], "ignore": ["batch"]},
}
with open(os.path.join(folder, "rules.json"), "w") as file:
    json.dump(rules, file)

loaded = []
with create("source.csv", ",".join(header)) as source:
    for key in range(1, count + 1):
        created = year_start + (key - 1) * 365 * day // count
        updated = cutoff + day if rng.random() < 0.004 else created + rng.randrange(day // 2)
        customer = rng.randrange(1, 900_000)
        name = f"{rng.choice(firsts)} {rng.choice(accented if rng.random() < 1 / 7 else lasts)}"
        address = f"{rng.randrange(1, 2000)} {rng.choice(streets)}, {rng.choice(towns)}"
        status = rng.choice(statuses)
        total = f"{rng.randrange(100, 200_000) / 100:.2f}"
        discount = None if rng.random() < 0.6 else f"{rng.randrange(50) / 100:.2f}"
        source.write(
            f'{key},{customer},"{name}","{address}","{status}",{total},{discount or ""},'
            f"{stamp(created)},{stamp(updated)}\n"
        )
        if created <= cutoff:
            loaded.append(
                f"{key}|{customer}|{name.upper()}{' ' * (key % 3)}|{address}|{status}|{total}00|"
                f"{discount + '00' if discount else 'NULL'}|{iso(created)}|"
                f"{iso(created if updated > cutoff else updated)}|{key % 97}\n"
            )

rng.shuffle(loaded)


def scattered(row):
    luck = rng.randrange(count // 1000 * 3)
    return ["", row * 2, row.replace("00|", "00|1", 1)][luck] if luck < 3 else row


def truncated(row):
    key, customer, name, rest = row.split("|", 3)
    return f"{key}|{customer}|{name[:15]}|{rest}"


nights = {
    "agree": lambda row: row,
    "scattered": scattered,
    "day": lambda row: "" if row.split("|")[7].startswith("2026-06-15") else row,
    "truncated": truncated,
}
for night, damage in nights.items():
    with create(f"{night}.csv", "|".join(header + ["batch"])) as warehouse:
        warehouse.writelines(map(damage, loaded))
