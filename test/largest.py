#!/usr/bin/env python3
"""Runs two copies of the built server on one database, with the largest inputs that the limits
allow. It pulls a story from hundreds of pages while other editors keep working, hands over as many
empty slots, corrects a picture on as many pages, and opens a chain of as many boxes."""
import os
import threading
import time
from concurrent.futures import ThreadPoolExecutor

from desk import FAR_OFF, WIDE, call, file_picture, file_story, new_page, place, published, running_servers, timed, utc

PAGES = int(os.environ.get("PAGES", 300))


def largest_pages():
    def largest_story(number):
        # Each read goes back over the holds that have ended. Here they all have, the best one last.
        release = utc(1_000_000_000 - number)
        return file_story(WIDE * 300, file_picture(), WIDE * (100_000 if number == 0 else 1), release)

    with ThreadPoolExecutor(4) as pool:
        stories = list(pool.map(largest_story, range(100 * 21)))

    front, letter = new_page("front", WIDE * 200), new_page("newsletter")
    for slot in range(100):
        named = stories[slot * 21:(slot + 1) * 21]
        place(front, slot + 1, "picture", named[0], named[1:])
        place(letter, slot + 1, "picture", named[0], [])

    assert len(timed("GET", f"/public/pages/{front}")["cards"]) == 100
    assert len(timed("GET", f"/public/stories/{stories[0]}")["story"]["body"]) == 100_000
    assert len(timed("GET", "/pictures")["items"]) == 100
    edition = timed("POST", f"/newsletters/{letter}/send")
    call("PATCH", f"/pictures/{edition['cards'][0]['picture']['id']}", {"caption": "", "credit": ""})
    assert timed("GET", f"/newsletters/{letter}/sent") == edition
    report = timed("POST", f"/stories/{stories[0]}/withdraw", {"reason": WIDE * 2000})
    assert [change["after"]["id"] for change in report["changes"]] == [stories[1]]
    assert [page["id"] for page in report["sent_newsletters"]] == [letter]

    correction = {"newsletter_id": letter, "note": WIDE * 2000}
    pull = timed("POST", f"/pulls/{report['pull_id']}/corrections", correction)
    assert [change["showing"] for change in pull["changes"]] == [stories[1]]
    place(front, 1, "picture", None, stories[21:21 * 20:21])  # Other slots have chosen all 19.
    page = timed("POST", f"/pages/{front}/slots/1/stopgap", {"story_id": stories[1]})
    assert page["slots"][0]["showing"] == stories[1]


def pull_from_a_busy_desk():
    libel, backup, other = (file_story(name) for name in ["Libel", "Backup", "Other"])
    pages = [new_page("package") for _ in range(PAGES)]
    for page in pages:
        place(page, 1, "text", libel, [backup])

    timed("GET", f"/public/stories/{backup}", refusal=404)
    is_done = threading.Event()

    def keep_editing(page):
        while not is_done.is_set():
            place(page, 2, "text", other, [], copy=1)
            time.sleep(0.02)

    with ThreadPoolExecutor(3) as pool:
        editors = [pool.submit(keep_editing, page) for page in [pages[0], pages[PAGES // 2], pages[-1]]]
        try:
            assert len(timed("POST", f"/stories/{libel}/withdraw", {})["changes"]) == PAGES
            timed("GET", f"/public/stories/{backup}")
            assert all(published(page)[0] == backup for page in pages)
            assert len(timed("POST", f"/stories/{libel}/reinstate")["changes"]) == PAGES
            assert all(published(page)[0] == libel for page in pages)
        finally:
            is_done.set()
        for editor in editors:
            editor.result()


def hand_over_a_long_night():
    libel, backup = file_story("Libel"), file_story("Backup")
    for _ in range(PAGES):
        place(new_page("package"), 1, "text", libel, [])
    pull = timed("POST", f"/stories/{libel}/withdraw", {})["pull_id"]
    assert timed("GET", f"/pulls/{pull}")["empty_slots"] == PAGES

    for _ in range(PAGES // 5):
        story = file_story("Other")
        place(new_page("front"), 1, "text", story, [backup])
        call("POST", f"/stories/{story}/withdraw", {})

    handover = timed("GET", "/handover")["items"]
    assert [(item["id"], item["empty_slots"]) for item in handover] == [(pull, PAGES)]
    assert timed("POST", f"/stories/{libel}/reinstate")["not_restored"] == []


def correct_a_busy_picture():
    picture = call("POST", "/pictures", {"url": "https://img.example/busy", "caption": "", "credit": ""})
    story = file_story("Flood", picture["id"])
    pages = [new_page("package") for _ in range(PAGES)]
    for page in pages:
        place(page, 1, "picture", story, [])

    words = {"caption": WIDE * 2000, "credit": WIDE * 200}
    assert timed("PATCH", f"/pictures/{picture['id']}", words) == {**picture, **words}
    for page in pages:
        [card] = call("GET", f"/public/pages/{page}", copy=1)["cards"]
        assert card["picture"] == {"id": picture["id"], "url": picture["url"], **words}


def open_a_long_chain():
    chain = [file_story("Lead", held_until=utc(FAR_OFF))] + [file_story("Next") for _ in range(PAGES)]
    place(new_page("front"), 1, "text", chain[0], [])
    for owner, story in zip(chain, chain[1:]):
        box = call("POST", "/pages", {"kind": "related", "title": "More", "story_id": owner})
        place(box["id"], 1, "text", story, [])

    timed("GET", f"/public/stories/{chain[-1]}", refusal=404)
    timed("PATCH", f"/stories/{chain[0]}", {"held_until": utc(time.time() + 2)})
    time.sleep(2)
    timed("GET", f"/public/stories/{chain[-1]}")


def hold_a_whole_page():
    # Each change looks ahead to the holds that have yet to end. Here none has, and the best is last.
    stories = [file_story("Held", held_until=utc(FAR_OFF - number)) for number in range(100 * 21)]
    front = new_page("front")
    for slot in range(100):
        named = stories[slot * 21:(slot + 1) * 21]
        place(front, slot + 1, "text", named[0], named[1:])

    assert timed("POST", f"/stories/{stories[0]}/withdraw", {})["changes"] == []


with running_servers():
    pull_from_a_busy_desk()
    hand_over_a_long_night()
    largest_pages()
    correct_a_busy_picture()
    open_a_long_chain()
    hold_a_whole_page()
