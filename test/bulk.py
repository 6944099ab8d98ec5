"""Helpers for large pulls: pages that are added straight to the database, and a slow line to it."""
import contextlib
import os
import socket
import socketserver
import subprocess
import threading
import time
from urllib.parse import urlsplit

from desk import timed

DATABASE = urlsplit(os.environ["DATABASE_URL"])


def sql(statements):
    command = ["psql", "-qAtX", "-v", "ON_ERROR_STOP=1", DATABASE.geturl()]
    env = {**os.environ, "PGCLIENTENCODING": "UTF8"}
    return [int(row) for row in subprocess.check_output(command, input=statements.encode(), env=env).split()]


def add_stories(count, headline="Story", release="null", picture="null"):
    """Each story's hold ends 10 s before the last one's. `release` is SQL."""
    return sql(f"""
        insert into story (headline, body, filed_by, picture_id, held_until)
        select '{headline}', '', 1, {picture}, ({release})::timestamptz - n * interval '10 s'
        from generate_series(1, {count}) n order by n returning id""")


def add_packages(count, stories, backups, kind, title="Today"):
    """Each has the same slots, which take their choices and backups from the stories in turn."""
    pages = sql(f"insert into page (kind, title) select 'package', '{title}' from generate_series(1, {count}) returning id")
    places = f"""
        (select page_id, story_id, (n - 1) / {backups + 1} + 1 as position, (n - 1) % {backups + 1} as rank
        from unnest(array{pages}) page_id, unnest(array{stories}) with ordinality listed (story_id, n)
        order by page_id, n) places"""
    sql(f"""
        insert into slot (page_id, position, kind, choice_id)
        select page_id, position, '{kind}', story_id from {places} where rank = 0;
        insert into backup (page_id, position, rank, story_id)
        select page_id, position, rank, story_id from {places} where rank > 0""")
    return pages


def moves(report):
    return [
        (change["page"]["id"], change["before"] and change["before"]["id"], change["after"] and change["after"]["id"])
        for change in report["changes"]
    ]


def empty_slots(path):
    return {pull["id"]: pull["empty_slots"] for pull in timed("GET", path)["items"]}


class SlowLine(socketserver.ThreadingTCPServer):
    """A proxy for the database, which counts round trips and adds `delay` seconds to each."""

    daemon_threads = True
    delay = 0
    round_trips = 0

    def __init__(self):
        super().__init__(("127.0.0.1", 0), None)
        user = DATABASE.netloc.rpartition("@")[0]
        self.url = DATABASE._replace(netloc=f"{user}@127.0.0.1:{self.server_address[1]}").geturl()
        threading.Thread(target=self.serve_forever, daemon=True).start()

    def finish_request(self, client, _):
        is_answered = threading.Event()
        is_answered.set()

        def before_asking():
            if is_answered.is_set():
                is_answered.clear()
                self.round_trips += 1
                time.sleep(self.delay)

        with socket.create_connection((DATABASE.hostname, DATABASE.port or 5432)) as database:
            answers = threading.Thread(target=relay, args=(database, client, is_answered.set))
            answers.start()
            relay(client, database, before_asking)
            answers.join()


def relay(sender, receiver, before_each):
    receiver.setsockopt(socket.IPPROTO_TCP, socket.TCP_NODELAY, 1)
    with contextlib.suppress(ConnectionError):  # A server that stops just drops its connections.
        while data := sender.recv(1 << 16):
            before_each()
            receiver.sendall(data)
    with contextlib.suppress(OSError):
        receiver.shutdown(socket.SHUT_RDWR)
