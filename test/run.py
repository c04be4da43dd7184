#!/usr/bin/env python3
"""Drives the built relay on real sockets: random typing against a model, and the largest sizes."""
import json
import os
import random
import socket
import subprocess
import threading
import time
from concurrent.futures import ThreadPoolExecutor
from contextlib import contextmanager

PORT = int(os.environ["PORT"])
MAX_SIZE = 1 << 20
MAX_LINE = 16 << 20
MAX_LATENESS = 0.1


class Peer:
    def __init__(self, **hello):
        self.socket = socket.create_connection(("127.0.0.1", PORT), timeout=60)
        self.socket.setsockopt(socket.IPPROTO_TCP, socket.TCP_NODELAY, 1)
        self.lines = self.socket.makefile("rb")
        self.send(**hello)
        assert self.receive() == {"type": "welcome"}

    def send(self, **message):
        self.socket.sendall(json.dumps(message).encode() + b"\n")

    def receive(self):
        return json.loads(self.lines.readline())

    def ask(self, id, end, kind="fix", **more):
        self.send(type="request", id=id, document="a", kind=kind, start=0, end=end, **more)

    def close(self):
        self.socket.shutdown(socket.SHUT_WR)
        self.lines.read()  # The relay closes its side once the name is free.
        self.lines.close()
        self.socket.close()


@contextmanager
def running_relay(**settings):
    command = [os.environ["PROGRAM"], "--port", str(PORT)]
    relay = subprocess.Popen(command, env=os.environ | settings, stdout=subprocess.PIPE)
    try:
        assert relay.stdout.readline().startswith(b"listening")
        yield
        relay.terminate()
        assert relay.wait(10) == 0
    finally:
        relay.kill()


def plugin(name, priority=0):
    return Peer(type="plugin", name=name, kinds=["fix"], languages=["*"], priority=priority)


def editor_with(text):
    editor = Peer(type="editor")
    editor.send(type="open", document="a", language="prose", version=0, text=text)
    return editor


def edit(start, end, text="x"):
    return {"start": start, "end": end, "text": text}


def burst_of(changes):
    return "".join(
        json.dumps({"type": "change", "document": "a", "version": version, **change}) + "\n"
        for version, change in enumerate(changes, 1)
    ).encode()


def wait_until_read(editor):
    editor.send(type="request", id=-1, document="none", kind="fix", start=0, end=0)
    assert editor.receive()["code"] == "not_open"


def random_typing():
    """No character is ever used twice, so a plain search says where an edit has to land."""
    rng = random.Random(1)
    plugins = {name: plugin(name, -rank) for rank, name in enumerate(["c", "a", "b"])}
    for _ in range(500):
        fresh = (chr(code) for code in range(0x1F300, 0x1F400))
        text = shown = "".join(next(fresh) for _ in range(rng.randrange(20)))
        editor = editor_with(text)
        editor.ask(1, len(text), deadline_ms=60_000)

        def random_span(size):
            start = rng.randint(0, size)
            return start, min(size, start + rng.randrange(4))

        changes = rng.randrange(6)
        for version in range(1, changes + 1):
            start, end = random_span(len(text))
            typed = "".join(next(fresh) for _ in range(rng.randrange(3)))
            editor.send(type="change", document="a", version=version, **edit(start, end, typed))
            text = text[:start] + typed + text[end:]
        wait_until_read(editor)

        expected, losers, taken = [], 0, set()
        for name, peer in plugins.items():
            request = peer.receive()
            assert request["text"] == shown
            spans = [random_span(len(shown)) for _ in range(4)]
            peer.send(type="answer", id=request["id"], edits=[edit(*span) for span in spans])
            for start, end in sorted(spans):
                if start == end:
                    at = f"^{text}$".find(f"^{shown}$"[start : start + 2])
                else:
                    at = text.find(shown[start:end])
                if at < 0:
                    continue
                cells = set(range(2 * at + 1, 2 * (at + end - start))) or {2 * at}
                if cells & taken:
                    losers += 1
                else:
                    taken |= cells
                    expected.append({"source": name, **edit(at, at + end - start)})

        reply = editor.receive()
        assert reply["version"] == changes
        assert reply["edits"] == sorted(expected, key=lambda each: (each["start"], each["end"]))
        assert len(reply["set_aside"]) == losers
        editor.close()
    for peer in plugins.values():
        peer.close()


def typing_before_an_answer():
    """All 100 changes are sent before the plugin answers, so the reply has to fit them."""
    spell, editor = plugin("spell"), editor_with("teh".ljust(MAX_SIZE // 2))
    editor.ask(1, 3, deadline_ms=60_000)
    id = spell.receive()["id"]
    editor.socket.sendall(burst_of([edit(0, 0)] * 100))
    spell.send(type="answer", id=id, edits=[edit(0, 3)])
    reply = editor.receive()
    assert reply["version"] == 100, reply
    assert reply["edits"] == [{"source": "spell", **edit(100, 103)}]
    editor.close()
    spell.close()


def most_plugins_and_edits():
    """32 plugins send 10,000 edits and hints each, after 10,000 changes to the largest document."""
    plugins = [plugin(f"plugin-{i}") for i in range(32)]
    editor = editor_with("😀" * MAX_SIZE)
    regions = [{"start": i * 100, "end": i * 100 + 50, "language": "js"} for i in range(10_000)]
    editor.ask(1, MAX_SIZE, deadline_ms=60_000, regions=regions)
    ids = [peer.receive()["id"] for peer in plugins]
    for i in range(10_000):
        editor.send(type="change", document="a", version=i + 1, **edit(i * 99, i * 99 + 1, ""))
    wait_until_read(editor)

    for n, peer in enumerate(plugins):
        edits = [edit(i * 100 + n, i * 100 + n + 1) for i in range(10_000)]
        peer.send(type="answer", id=ids[n], edits=edits, hints=edits)
    reply = editor.receive()
    assert [report["status"] for report in reply["plugins"]] == ["answered"] * 32
    assert len(reply["edits"]) == len(reply["hints"]) == 31 * 10_000
    assert reply["edits"][-1] == {"source": "plugin-31", **edit(989_931, 989_932)}
    for peer in plugins + [editor]:
        peer.close()


def long_lines_both_ways():
    """A plugin with one thread writes long answers while long requests are queued for it."""
    text = "😀" * MAX_SIZE
    formatter, editor = plugin("format"), editor_with(text)

    def answer_each():
        for _ in range(6):
            request = formatter.receive()
            formatter.send(type="answer", id=request["id"], edits=[edit(0, MAX_SIZE, text)])

    with ThreadPoolExecutor() as pool:
        answering = pool.submit(answer_each)
        for id in range(6):
            editor.ask(id, MAX_SIZE, deadline_ms=30_000)
        for id in range(6):
            assert editor.receive()["edits"] == [{"source": "format", **edit(0, MAX_SIZE, text)}]
        answering.result()

    formatter.socket.sendall(b'{"type":"answer","id":0}'.ljust(MAX_LINE) + b"\n")
    editor.ask(6, 0)
    assert formatter.receive()["type"] == "request"
    formatter.socket.sendall(b" " * (MAX_LINE + 2))
    assert formatter.receive()["code"] == "too_long"
    formatter.close()
    editor.close()


def check_answer_counts(size, queued, then):
    """A plugin answers the first of many requests at once, and then does `then`."""
    name = f"{then.__name__}-{size}"
    slow, editor = plugin(name), editor_with("a" * size)
    editor.ask(0, 0, deadline_ms=10_000)
    id = slow.receive()["id"]
    for later in range(1, queued + 1):
        editor.ask(later, 0, deadline_ms=60_000)
    wait_until_read(editor)
    time.sleep(0.1)  # The plugin's socket fills up.
    slow.send(type="answer", id=id, edits=[edit(0, 1)])
    then(slow)

    reply = next(each for each in iter(editor.receive, None) if each["id"] == 0)
    assert reply["edits"] == [{"source": name, **edit(0, 1)}], reply
    editor.close()
    if not slow.lines.closed:
        slow.close()


def hang(peer):
    pass


def read_one_more(peer):
    peer.receive()


def talk_nonsense(peer):
    peer.socket.sendall(b"oops\n")


def crash(peer):
    peer.lines.close()
    peer.socket.close()


def answers_of_a_plugin_that_is_behind():
    """A timely answer counts, however far behind its plugin is and whatever it does next."""
    for size, queued in [(10, 1), (100_000, 127), (MAX_SIZE, 20)]:
        for then in [hang, read_one_more, talk_nonsense, crash]:
            check_answer_counts(size, queued, then)


def largest_document():
    editor = editor_with("😀" * (MAX_SIZE + 1))
    assert editor.receive()["code"] == "too_large"
    editor.send(type="open", document="a", language="prose", version=0, text="😀" * MAX_SIZE)
    editor.send(type="change", document="a", version=1, **edit(0, 0))
    assert editor.receive()["code"] == "too_large"
    editor.ask(1, 0)
    assert editor.receive()["code"] == "not_open"
    editor.close()


def longest_request():
    """Everything in it is at its limit, in characters that take six bytes to write."""
    name, document = "\1" * 64, "\1" * 4096
    reader = Peer(type="plugin", name="reader", kinds=[name], languages=["*"])
    editor = Peer(type="editor")
    editor.send(type="open", document=document, language=name, version=0, text="\1" * MAX_SIZE)
    starts = range(MAX_SIZE - 20_000, MAX_SIZE, 2)
    regions = [{"start": at, "end": at + 1, "language": name} for at in starts]
    request = dict(id=1, document=document, kind=name, start=0, end=0, deadline_ms=60_000)
    editor.send(type="request", regions=regions, **request)
    line = reader.lines.readline()
    assert len(json.loads(line)["regions"]) == 20_001 and len(line) <= MAX_LINE
    editor.close()
    reader.close()


def time_reply(editor, deadline_ms, then=b"", kind="fix"):
    """Asks a silent plugin, sends `then`, and returns the reply and how long it took.

    No reply may be early, or over MAX_LATENESS late. A busy machine can hold up any process, so a
    thread that only sleeps measures how long it's held up meanwhile, and just that is excused.
    """
    replied = threading.Event()

    def measure_stalls():
        stalled, last = 0, started
        while True:
            is_over = replied.wait(0.005)
            now = time.monotonic()
            stalled, last = stalled + max(now - last - 0.007, 0), now
            if is_over:
                return stalled

    with ThreadPoolExecutor() as pool:
        started = time.monotonic()
        stalls = pool.submit(measure_stalls)
        try:
            editor.ask(1, 0, kind, deadline_ms=deadline_ms)
            pool.submit(editor.socket.sendall, then)
            reply = editor.receive()
            delay = time.monotonic() - started
        finally:
            replied.set()

    assert reply["plugins"][0]["status"] == "timed_out"
    lateness = delay - deadline_ms / 1000
    assert -0.001 <= lateness < MAX_LATENESS + stalls.result(), (lateness, stalls.result())
    return reply, delay


def deadline_with_a_stuck_plugin():
    """The plugin never reads, so its socket fills up."""
    stuck, editor = plugin("stuck"), editor_with("😀" * MAX_SIZE)
    wait_until_read(editor)
    delays = [time_reply(editor, 200)[1] for _ in range(9)]
    assert sorted(delays)[4] < 0.3, delays  # Most are on time with nothing excused.
    editor.close()
    stuck.close()


def deadline_in_a_burst_of_changes():
    """Each change moves the whole of the largest document, so the burst outlasts the deadline."""
    silent, editor = plugin("silent"), editor_with("😀" * (MAX_SIZE - 1))
    burst = burst_of([edit(0, 0), edit(0, 1, "")] * 2000)
    for _ in range(5):
        wait_until_read(editor)
        time_reply(editor, 50, then=burst)
    editor.close()
    silent.close()


@contextmanager
def bystander():
    """Meanwhile, another editor keeps asking a silent plugin, and each reply has to be on time."""
    silent = Peer(type="plugin", name="silent", kinds=["other"], languages=["*"])
    editor, is_over = editor_with("teh"), threading.Event()

    def keep_asking():
        while not is_over.is_set():
            time_reply(editor, 10, kind="other")

    with ThreadPoolExecutor() as pool:
        asking = pool.submit(keep_asking)
        try:
            yield
        finally:
            is_over.set()
        asking.result()
    editor.close()
    silent.close()


def deadline_beside_the_largest_reply():
    plugins, editor = [plugin(f"plugin-{i}") for i in range(31)], editor_with("a" * 5000)
    editor.ask(1, 0, deadline_ms=60_000)
    (id,) = {peer.receive()["id"] for peer in plugins}
    edits = [edit(i, i + 1, "\n" * 750) for i in range(5000)]
    answer = json.dumps(dict(type="answer", id=id, edits=edits, hints=edits)).encode() + b"\n"
    with bystander():
        for peer in plugins:
            peer.socket.sendall(answer)
        size = 0
        while not (piece := editor.lines.readline(1 << 20)).endswith(b"\n"):
            assert piece
            size += len(piece)
        wait_until_read(editor)
    assert size > 31 * 10_000 * 1500
    for peer in plugins + [editor]:
        peer.close()


def deadline_beside_long_lines():
    """Many peers finish a line at once, of the sort that takes longest to read."""
    junk = b'{"junk":[' + b"0," * (MAX_LINE // 2 - 50) + b'0],"type":"close"}'
    for join in [plugin, lambda _: editor_with("")]:
        peers = [join(f"plugin-{i}") for i in range(12)]
        with bystander():
            for peer in peers:
                peer.socket.sendall(junk)
            time.sleep(0.1)
            for peer in peers:
                peer.socket.sendall(b"\n")
            assert [peer.receive()["code"] for peer in peers] == ["bad_message"] * 12
        for peer in peers:
            peer.close()


def deadline_beside_long_requests():
    """Each of many plugins is sent the document that takes longest to write."""
    plugins, editor = [plugin(f"plugin-{i}") for i in range(31)], editor_with("\1" * MAX_SIZE)
    wait_until_read(editor)
    with bystander():
        time_reply(editor, 20)
    for peer in plugins + [editor]:
        peer.close()


def deadline_beside_many_edits():
    """Eight replies of 600,000 suggestions are combined at once, when the last plugin leaves."""
    last, *plugins = [plugin(f"plugin-{i}") for i in range(31)]
    editors = [editor_with("a" * 10_000) for _ in range(8)]
    edits = json.dumps([edit(i, i + 1) for i in range(10_000)])
    for editor in editors:
        editor.ask(1, 0, deadline_ms=60_000)
        for peer in plugins:
            id = peer.receive()["id"]
            answer = f'{{"type":"answer","id":{id},"edits":{edits},"hints":{edits}}}'
            peer.socket.sendall(answer.encode() + b"\n")
    for peer in plugins:
        peer.close()
    with bystander():
        last.close()
        for editor in editors:
            assert editor.lines.readline().count(b'"answered"') == 30
    for editor in editors:
        editor.close()


def answers_when_memory_is_short():
    """One editor's requests to a silent plugin fill the relay, while another's plugin answers."""
    spell = Peer(type="plugin", name="spell", kinds=["other"], languages=["*"])
    editor = editor_with("teh")
    editor.ask(1, 0, "other", deadline_ms=60_000)
    id = spell.receive()["id"]

    silent, greedy = plugin("silent"), editor_with("😀" * MAX_SIZE)
    for request in range(128):
        greedy.ask(request, 0, deadline_ms=60_000)
    assert greedy.receive()["code"] == "full"

    spell.send(type="answer", id=id, edits=[edit(0, 3)])
    reply = editor.receive()
    assert reply["edits"] == [{"source": "spell", **edit(0, 3)}], reply
    for peer in [greedy, silent, editor, spell]:
        peer.close()


def unusable_tokens():
    """The relay mustn't start, or it would let anyone in. A scene can't set an empty variable."""
    for tokens in ["", " ", "editor", "editor:"]:
        command = [os.environ["PROGRAM"], "--port", str(PORT + 1)]
        run = subprocess.run(command, env={"TOKENS": tokens}, capture_output=True, timeout=5)
        assert run.returncode == 2 and b"TOKENS" in run.stderr, run


CHECKS = [
    unusable_tokens,
    random_typing,
    typing_before_an_answer,
    most_plugins_and_edits,
    long_lines_both_ways,
    answers_of_a_plugin_that_is_behind,
    largest_document,
    longest_request,
    deadline_with_a_stuck_plugin,
    deadline_in_a_burst_of_changes,
    deadline_beside_the_largest_reply,
    deadline_beside_long_lines,
    deadline_beside_long_requests,
    deadline_beside_many_edits,
]

with running_relay():
    for check in CHECKS:
        started = time.monotonic()
        check()
        print(f"{check.__name__}: {time.monotonic() - started:.1f} s")
with running_relay(STET_MEMORY="300M"):
    answers_when_memory_is_short()
