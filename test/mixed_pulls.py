#!/usr/bin/env python3
"""Draws mixes of pages, slots, backups and holds, with the longest texts and a remote database. In
each, an editor has to be able to withdraw, read the handover and reinstate, and none of those may
make a round trip for each page. With SHARE=1, each mix is as large as README.md's limits allow."""
import itertools
import os
import random
from concurrent.futures import ThreadPoolExecutor

from bulk import SlowLine, add_packages, add_stories, empty_slots, moves, sql
from desk import WIDE, call, file_picture, published, running_servers, timed

SHARE = float(os.environ.get("SHARE", 0.05))
MAX_PAGES, MAX_NAMED, MAX_CHANGING = 5_000, 1_000_000, 100_000
RELEASES = {"no": "null", "ended": "now() - interval '1 day'", "future": "now() + interval '9 days'"}


def in_few_trips(pages, method, path, body=None):
    before = line.round_trips
    reply = timed(method, path, body)
    trips = line.round_trips - before
    assert trips < 100 + len(pages) / 2, f"{method} {path}: {trips} round trips for {len(pages)} pages"
    return reply


def pull_and_put_back(subject, pages, expected):
    lineup = published(pages[-1])
    report = in_few_trips(pages, "POST", f"{subject}/withdraw", {})
    pull, gaps = report["pull_id"], sum(after is None for _, _, after in expected)
    assert moves(report) == expected == moves(in_few_trips(pages, "GET", f"/pulls/{pull}"))
    assert empty_slots("/pulls")[pull] == gaps

    handover = in_few_trips(pages, "GET", "/handover")
    assert [(item["id"], item["empty_slots"]) for item in handover["items"]] == ([(pull, gaps)] if gaps else [])
    with ThreadPoolExecutor(3) as pool:
        assert list(pool.map(lambda _: call("GET", "/handover"), range(3))) == [handover] * 3

    report = in_few_trips(pages, "POST", f"{subject}/reinstate")
    assert moves(report) == [(page, after, before) for page, before, after in expected]
    assert report["not_restored"] == [] and published(pages[-1]) == lineup


def try_mix(slots, backups, holds, sharing):
    """The choices of the first `sharing` slots have the same picture."""
    changing = slots if holds == "future" else sharing
    count = int(SHARE * min(MAX_PAGES, MAX_NAMED / slots / (backups + 1), MAX_CHANGING / changing))
    print(f"{count} pages of {slots} slots with {backups} backups, {holds} holds and a picture in {sharing}")

    picture, step = file_picture(), backups + 1
    stories = add_stories(slots * step, WIDE * 300, RELEASES[holds], file_picture())
    sql(f"update story set picture_id = {picture} where id = any(array{stories[::step][:sharing]})")
    pages = add_packages(count, stories, backups, "picture", WIDE * 200)
    for subject, pulled in [(f"/stories/{stories[0]}", 1), (f"/pictures/{picture}", sharing)]:
        expected = [
            (page, stories[at], stories[at + 1] if backups else None)
            for page in pages
            for at in range(0, pulled * step, step)
        ]
        pull_and_put_back(subject, pages, [] if holds == "future" else expected)


def try_a_stock_picture():
    """Every slot has a different story, so no two changes are alike."""
    picture, slots = file_picture(), MAX_CHANGING // MAX_PAGES
    stories = add_stories(int(SHARE * MAX_PAGES) * slots, picture=picture)
    pages = sql(f"""
        insert into page (kind, title)
        select 'package', 'Today' from generate_series(1, {len(stories) // slots}) returning id""")
    sql(f"""
        insert into slot (page_id, position, kind, choice_id)
        select {pages[0]} + n / {slots}, n % {slots} + 1, 'picture', {stories[0]} + n
        from generate_series(0, {len(stories) - 1}) n""")
    expected = [(pages[at // slots], story, None) for at, story in enumerate(stories)]
    pull_and_put_back(f"/pictures/{picture}", pages, expected)


draw = random.Random(int(os.environ.get("SEED", 0)))
line = SlowLine()
with running_servers(line.url):
    line.delay = 0.001
    for holds, size in itertools.product(RELEASES, ["small", "any", "full"]):
        slots, backups = {
            "small": (draw.randint(1, 3), draw.randint(0, 2)),
            "any": (draw.randint(1, 100), draw.randint(0, 20)),
            "full": (100, 20),
        }[size]
        try_mix(slots, backups, holds, draw.randint(1, slots))
    try_a_stock_picture()
