#!/usr/bin/env python3
"""Pulls a story, and then its picture, from thousands of pages on a remote database, from thousands
of full pages, and from full pages of stories that were once held."""
import os

from bulk import SlowLine, add_packages, add_stories, empty_slots, moves, sql
from desk import call, file_picture, file_story, new_page, place, published, running_servers, timed

KINDS = os.environ.get("KINDS", "picture").split()


def with_pictures(stories):
    """Gives the first story a picture of its own, which it returns, and the rest another."""
    own, other = file_picture(), file_picture()
    sql(f"update story set picture_id = case id when {stories[0]} then {own} else {other} end where id = any(array{stories})")
    return own


def subjects(kind, story, picture):
    return [f"/stories/{story}"] + ([f"/pictures/{picture}"] if kind == "picture" else [])


def remote_database(kind):
    a, b = add_stories(2)
    picture = with_pictures([a, b])
    pages = add_packages(5000, [a, b], 1, kind)
    line.delay = 0.001
    for subject in subjects(kind, a, picture):
        report = timed("POST", f"{subject}/withdraw", {}, within_seconds=10)
        assert moves(report) == [(page, a, b) for page in pages]
        call("GET", f"/public/stories/{a}", refusal=404 if "stories" in subject else None)
        assert moves(timed("GET", f"/pulls/{report['pull_id']}")) == moves(report)
        assert empty_slots("/handover") == {}

        report = timed("POST", f"{subject}/reinstate", {}, within_seconds=10)
        assert moves(report) == [(page, b, a) for page in pages] and report["not_restored"] == []
        assert all(published(page) == [a] for page in pages[::97])
    line.delay = 0


def long_headlines(kind):
    stories = add_stories(100, "新" * 300)
    first, picture = stories[0], with_pictures(stories)
    pages = add_packages(3000, stories, 0, kind)
    emptied = [(page, first, None) for page in pages]
    for subject in subjects(kind, first, picture):
        report = timed("POST", f"{subject}/withdraw", {})
        assert moves(report) == emptied
        assert all(change["before"]["headline"] == "新" * 300 for change in report["changes"])
        call("GET", f"/public/stories/{first}", refusal=404 if "stories" in subject else None)
        assert empty_slots("/handover") == {report["pull_id"]: 3000}
        assert moves(timed("POST", f"{subject}/reinstate")) == [(page, None, first) for page in pages]

    assert moves(timed("PATCH", f"/stories/{first}", {"headline": "闻" * 300})) == []
    assert moves(timed("PATCH", f"/stories/{first}", {"held_until": "2099-01-01T00:00:00Z"})) == emptied


def ended_holds(kind):
    stories = add_stories(1100, release="now() - interval '1 day'")
    picture = with_pictures(stories)
    pages = add_packages(100, stories, 10, kind)
    x = file_story("X")
    place(new_page("front"), 1, "text", x, [])
    pull_of_x = call("POST", f"/stories/{x}/withdraw", {})["pull_id"]
    for subject in subjects(kind, stories[0], picture):
        pull = timed("POST", f"{subject}/withdraw", {})["pull_id"]
        assert empty_slots("/handover") == {pull_of_x: 1}
        assert empty_slots("/pulls").items() >= {pull_of_x: 1, pull: 0}.items()
        changes = timed("GET", f"/pulls/{pull}")["changes"]
        assert [(change["state"], change["showing"]) for change in changes] == [("filled", stories[1])] * 100
        assert timed("POST", f"{subject}/reinstate")["not_restored"] == []
        assert all(published(page)[0] == stories[0] for page in pages)
    call("POST", f"/stories/{x}/reinstate")


line = SlowLine()
with running_servers(line.url):
    for kind in KINDS:
        remote_database(kind)
        long_headlines(kind)
        ended_holds(kind)
