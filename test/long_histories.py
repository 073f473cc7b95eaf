#!/usr/bin/env python3
"""Times the built program, $PROGRAM, on books whose buildings have changed hands for years."""
import datetime
import json
import os
import random
import resource
import subprocess


class Book:
    """Equal routes, each of 20 buildings with ten households, from the start of 2026."""

    def __init__(self, routes, years):
        self.routes, self.last_year = routes, 2025 + years
        self.days = 365 * years
        self.buildings = [(route, f"B{route}-{n}") for route in range(routes) for n in range(20)]
        self.first = {building: f"Collector {route}" for route, building in self.buildings}
        self.redraws, self.covers = {}, []

    def hand(self, redraw, building, to, day):
        self.redraws.setdefault(redraw, []).append({"building": building, "to": to, "on": date(day)})

    def save(self, path):
        names = {each["to"] for handovers in self.redraws.values() for each in handovers}
        with open(path, "w") as file:
            file.write(json.dumps({
                "rules": {"floor_percents": [90, 80, 70]},
                "collectors": sorted(names | set(self.first.values())),
                "buildings": [{"name": name, "first_collector": first, "households": [
                    {"name": f"{name} flat {n}", "fees": [{"from": "2026-01", "rupees": 100}]}
                    for n in range(10)]} for name, first in self.first.items()],
                "redraws": [{"name": name, "handovers": each} for name, each in self.redraws.items()],
                "covers": self.covers,
            }))


def date(day):
    return str(datetime.date(2026, 1, 1) + datetime.timedelta(day))


def rotate(book, every=7, redraw="Rotation {turn}"):
    for turn in range(1, book.days // every + 1):
        for route, building in book.buildings:
            to = f"Collector {(route + turn) % book.routes}"
            book.hand(redraw.format(turn=turn), building, to, turn * every)


def rotate_monthly(book):
    rotate(book, every=30)


def rotate_in_one_redraw(book):
    rotate(book, redraw="Rotation")


def swap_back_and_forth(book):
    for turn in range(1, book.days // 7 + 1):
        for route, building in book.buildings:
            book.hand(f"Swap {turn}", building, f"Collector {route ^ (turn % 2)}", turn * 7)


def lend_to_reliefs(book):
    rng = random.Random(1)
    for week in range(book.days // 7):
        for relief, route in enumerate(rng.sample(range(book.routes), book.routes // 20)):
            for _, building in book.buildings[route * 20:route * 20 + 20]:
                book.hand(f"Loan {week}-{relief}", building, f"Relief {relief}", week * 7)
                book.hand(f"Loan {week}-{relief}", building, f"Collector {route}", week * 7 + 6)


def hand_out(book):
    for at, (route, building) in enumerate(book.buildings):
        book.first[building] = "Contractor"
        book.hand("Handout", building, f"Collector {route}", at * book.days // len(book.buildings))


def pass_through_a_contractor(book):
    """Their route grows and shrinks every day, so no day's old route is like another's."""
    for day in range(book.days):
        for at in range(day % 20, len(book.buildings), 20):
            route, building = book.buildings[at]
            book.hand(f"Intake {day}", building, "Contractor", day)
            book.hand("Handout", building, f"Collector {(route + day // 20 + 1) % book.routes}", day + 9)


def cover_weekly(book):
    for day in range(0, book.days, 7):
        book.covers.append({"substitute": "Collector 0", "buildings": list(book.first),
                            "from": date(day), "through": date(day)})


def seconds_used():
    usage = resource.getrusage(resource.RUSAGE_CHILDREN)
    return usage.ru_utime + usage.ru_stime


def seconds_for(history, routes, years):
    """Returns the processor time for the book's slips, which include two settlements."""
    book = Book(routes, years)
    history(book)
    book.save("book.json")
    command = [os.environ["PROGRAM"], "book.json", "--on", f"{book.last_year}-12-31", "--slips",
               "--since", f"{book.last_year}-11-30"]
    before = seconds_used()
    subprocess.run(command, stdout=subprocess.DEVNULL, check=True, timeout=60)
    return seconds_used() - before


# However buildings change hands, four times the years take about four times as long. Work that went
# through a book's past for each of its days would take 16 times as long. A busy machine can spoil
# a pair of timings, so there are up to three.
for history in [cover_weekly, hand_out, lend_to_reliefs, pass_through_a_contractor, rotate,
                rotate_in_one_redraw, swap_back_and_forth]:
    for _ in range(3):
        ratio = seconds_for(history, 20, years=8) / seconds_for(history, 20, years=2)
        print(f"{history.__name__}: {ratio:.1f} times as long")
        if ratio < 8:
            break
    assert ratio < 8

# Each takes a few seconds, and the rest is room for a slow machine.
for history, routes in [(rotate, 20), (rotate_monthly, 500), (lend_to_reliefs, 500), (hand_out, 500)]:
    seconds = seconds_for(history, routes, years=3)
    print(f"{history.__name__}, {routes} routes: {seconds:.1f} s")
    assert seconds < 20
