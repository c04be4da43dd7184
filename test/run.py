#!/usr/bin/env python3
"""Drives the built relay on real sockets: random typing against a model, and the largest sizes."""
import json
import multiprocessing
import os
import random
import socket
import subprocess
import threading
import time
from collections import Counter
from concurrent.futures import ProcessPoolExecutor, ThreadPoolExecutor
from contextlib import contextmanager, suppress
from functools import partial
from itertools import combinations, product

PROGRAM = os.environ["PROGRAM"]
MAX_SIZE = 1 << 20
MAX_LINE = 16 << 20
MAX_LATENESS = 0.1


class Peer:
    def __init__(self, port, **hello):
        self.socket = socket.create_connection(("127.0.0.1", port), timeout=60)
        self.socket.setsockopt(socket.IPPROTO_TCP, socket.TCP_NODELAY, 1)
        self.lines = self.socket.makefile("rb")
        self.send(**hello)
        assert self.receive() == {"type": "welcome"}

    def send(self, **message):
        self.socket.sendall(json.dumps(message).encode() + b"\n")

    def receive(self):
        return json.loads(self.lines.readline())

    def ask(self, id, end, kind="fix", start=0, **more):
        self.send(type="request", id=id, document="a", kind=kind, start=start, end=end, **more)

    def send_answer(self, id, fields):
        """`fields` come from `encoded`."""
        self.socket.sendall(b'{"type":"answer","id":%d,' % id)
        self.socket.sendall(fields)

    def close(self):
        self.socket.shutdown(socket.SHUT_WR)
        self.lines.read()  # The relay closes its side once the name is free.
        self.lines.close()
        self.socket.close()


class Relay:
    """A relay that's running, for peers to dial."""

    def __init__(self, port):
        self.port = port

    def plugin(self, name, priority=0, kind="fix"):
        profile = dict(name=name, kinds=[kind], languages=["*"], priority=priority)
        return Peer(self.port, type="plugin", **profile)

    def many_plugins(self, count, kind="fix"):
        return [self.plugin(f"plugin-{i}", kind=kind) for i in range(count)]

    def editor_with(self, text):
        editor = Peer(self.port, type="editor")
        editor.send(type="open", document="a", language="prose", version=0, text=text)
        return editor


@contextmanager
def running_relay(settings):
    """It listens on any port that's free, so that several can run at once."""
    command = [PROGRAM, "--port", "0"]
    process = subprocess.Popen(command, env=os.environ | settings, stdout=subprocess.PIPE)
    try:
        line = process.stdout.readline()
        assert line.startswith(b"listening")
        yield Relay(int(line.rpartition(b":")[2]))
        process.terminate()
        assert process.wait(10) == 0
    finally:
        process.kill()
        process.wait()


def edit(start, end, text="x"):
    return {"start": start, "end": end, "text": text}


def encoded(**fields):
    """The rest of an answer's line after its id, so that a large one is only encoded once."""
    return json.dumps(fields).encode()[1:] + b"\n"


def divided(edits, size, **more):
    starts = range(0, len(edits), size)
    return [{"label": "Fix", "edits": edits[at : at + size], **more} for at in starts]


def burst_of(changes):
    return "".join(
        json.dumps({"type": "change", "document": "a", "version": version, **change}) + "\n"
        for version, change in enumerate(changes, 1)
    ).encode()


def wait_until_read(editor):
    editor.send(type="request", id=-1, document="none", kind="fix", start=0, end=0)
    assert editor.receive()["code"] == "not_open"


def cells_of(each):
    """Edits are drawn on a strip with a cell for every gap and every character."""
    return set(range(2 * each["start"] + 1, 2 * each["end"])) or {2 * each["start"]}


def in_order(edits):
    return sorted(edits, key=lambda each: (each["start"], each["end"]))


def model_reply(shown, text, answers, selection):
    """No character is ever used twice, so a plain search says where an edit has to land."""
    edits, set_aside, groups, plugins = [], [], [], []

    def is_beyond(each):
        if selection is None:
            return False
        start, end = selection
        return not cells_of(each) <= set(range(2 * start, 2 * end + 1))

    def moved(each):
        start, end = each["start"], each["end"]
        if start == end:
            at = f"^{text}$".find(f"^{shown}$"[start : start + 2])
        else:
            at = text.find(shown[start:end])
        return None if at < 0 else each | {"start": at, "end": at + end - start}

    def rivals_of(offered):
        cells = set().union(*map(cells_of, offered))
        return [each["source"] for each in in_order(edits) if cells_of(each) & cells]

    def decide(source, group):
        ranges = group["edits"] + group["watch"]
        if any(each["end"] > len(shown) for each in ranges) or any(map(is_beyond, group["edits"])):
            return {"status": "outside"}
        if any(cells_of(a) & cells_of(b) for a, b in combinations(group["edits"], 2)):
            return {"status": "invalid"}
        if not all(map(moved, ranges)):
            return {"status": "stale"}
        own = in_order(moved(e) | {"source": source, "group": len(groups)} for e in group["edits"])
        if rivals := rivals_of(own):
            return {"status": "set_aside", "edits": own, "collides_with": rivals[0]}
        edits.extend(own)
        return {"status": "included"}

    for source, answer in answers.items():
        for group in answer["groups"]:
            groups.append({"source": source, "label": group["label"], **decide(source, group)})
        within = [each for each in answer["edits"] if not is_beyond(each)]
        lone = [moved(each) | {"source": source} for each in within if moved(each)]
        for each in in_order(lone):
            if rivals := rivals_of([each]):
                set_aside.append((each, rivals))
            else:
                edits.append(each)
        stale, outside = len(within) - len(lone), len(answer["edits"]) - len(within)
        plugins.append({"name": source, "status": "answered", "stale": stale, "outside": outside})
    return in_order(edits), set_aside, groups or None, plugins


def check_only_selection_changes(shown, text, selection, edits):
    """Applies the edits. What wasn't selected has to be as it was, with nothing put among it."""
    applied = text
    for each in reversed(edits):
        applied = applied[: each["start"]] + each["text"] + applied[each["end"] :]
    before, after = shown[: selection[0]], shown[selection[1] :]
    head = max((at + 1 for at, each in enumerate(text) if each in before), default=0)
    tail = min((at for at, each in enumerate(text) if each in after), default=len(text))
    assert applied.startswith(text[:head]) and applied[head:].endswith(text[tail:])
    assert set(text) - set(applied) <= set(shown[selection[0] : selection[1]])


def random_typing(relay):
    """The model tells every character apart. In half the trials, they look alike to the relay."""
    rng, statuses = random.Random(1), Counter()
    plugins = {name: relay.plugin(name, -rank) for rank, name in enumerate(["c", "a", "b"])}

    def random_span(size):
        start = rng.randint(0, size)
        return start, min(size, start + rng.randrange(4))

    def random_group(size):
        size += rng.random() < 0.2  # Now and then, a range may run past the end.
        edits = [edit(*random_span(size), rng.choice("xyz")) for _ in range(rng.randint(1, 3))]
        watch = [dict(zip(["start", "end"], random_span(size))) for _ in range(rng.randrange(3))]
        return {"label": rng.choice("AB"), "edits": edits, "watch": watch}

    for trial in range(4000):
        codes = range(0x1F300, 0x1F400)
        fresh = map(chr, codes)
        text = shown = "".join(next(fresh) for _ in range(rng.randrange(20)))
        looks = {code: rng.choice("aab") for code in codes} if trial % 2 else {}
        editor = relay.editor_with(text.translate(looks))
        if trial < 2000:
            selection = None
            editor.ask(1, len(text), deadline_ms=60_000)
        else:
            selection = sorted(rng.randint(0, len(text)) for _ in range(2))
            editor.ask(1, selection[1], start=selection[0], deadline_ms=60_000, only_range=True)

        changes = rng.randrange(6)
        for version in range(1, changes + 1):
            start, end = random_span(len(text))
            typed = "".join(next(fresh) for _ in range(rng.randrange(3)))
            change = edit(start, end, typed.translate(looks))
            editor.send(type="change", document="a", version=version, **change)
            text = text[:start] + typed + text[end:]
        wait_until_read(editor)

        answers = {}
        for name, peer in plugins.items():
            request = peer.receive()
            assert request["text"] == shown.translate(looks)
            lone, groups = (4, 0) if trial < 500 else (rng.randrange(4), rng.randrange(5))
            answers[name] = {
                "edits": [edit(*random_span(len(shown))) for _ in range(lone)],
                "groups": [random_group(len(shown)) for _ in range(groups)],
            }
            peer.send(type="answer", id=request["id"], **answers[name])

        reply = editor.receive()
        edits, set_aside, groups, reports = model_reply(shown, text, answers, selection)
        assert reply["version"] == changes
        assert (reply["edits"], reply.get("groups"), reply["plugins"]) == (edits, groups, reports)
        for loser, (suggestion, rivals) in zip(reply["set_aside"], set_aside, strict=True):
            assert loser["suggestion"] == suggestion and loser["collides_with"] in rivals
        if selection:
            check_only_selection_changes(shown, text, selection, reply["edits"])
        statuses.update((each["status"], bool(selection)) for each in groups or [])
        editor.close()
    assert len(statuses) == 2 * 5 and min(statuses.values()) > 200, statuses
    for peer in plugins.values():
        peer.close()


def typing_before_an_answer(relay):
    """All 100 changes are sent before the plugin answers, so the reply has to fit them."""
    spell, editor = relay.plugin("spell"), relay.editor_with("teh".ljust(MAX_SIZE // 2))
    editor.ask(1, 3, deadline_ms=60_000)
    id = spell.receive()["id"]
    editor.socket.sendall(burst_of([edit(0, 0)] * 100))
    spell.send(type="answer", id=id, edits=[edit(0, 3)])
    reply = editor.receive()
    assert reply["version"] == 100, reply
    assert reply["edits"] == [{"source": "spell", **edit(100, 103)}]
    editor.close()
    spell.close()


def most_plugins_and_edits(relay):
    """32 plugins send 10,000 edits and hints each, after 10,000 changes to the largest document."""
    plugins = relay.many_plugins(32)
    editor = relay.editor_with("😀" * MAX_SIZE)
    regions = [{"start": i * 100, "end": i * 100 + 50, "language": "js"} for i in range(10_000)]
    editor.ask(1, MAX_SIZE, deadline_ms=60_000, regions=regions)
    ids = [peer.receive()["id"] for peer in plugins]
    for i in range(10_000):
        editor.send(type="change", document="a", version=i + 1, **edit(i * 99, i * 99 + 1, ""))
    wait_until_read(editor)

    for n, peer in enumerate(plugins):
        edits = [edit(i * 100 + n, i * 100 + n + 1) for i in range(10_000)]
        peer.send(type="answer", id=ids[n], edits=edits, hints=edits)
    reply = editor.receive()
    assert [report["status"] for report in reply["plugins"]] == ["answered"] * 32
    assert len(reply["edits"]) == len(reply["hints"]) == 31 * 10_000
    assert reply["edits"][-1] == {"source": "plugin-31", **edit(989_931, 989_932)}
    for peer in plugins + [editor]:
        peer.close()


def most_edits_around_a_selection(relay):
    """32 plugins send 10,000 edits and hints each, and half of the largest text is selected."""
    plugins = relay.many_plugins(32)
    editor = relay.editor_with("😀" * MAX_SIZE)
    editor.ask(1, 750_000, start=250_000, deadline_ms=60_000, only_range=True)
    editor.send(type="change", document="a", version=1, **edit(0, 200_000, ""))
    wait_until_read(editor)

    for n, peer in enumerate(plugins):
        edits = [edit(i * 100 + n, i * 100 + n + 1) for i in range(10_000)]
        peer.send(type="answer", id=peer.receive()["id"], edits=edits, hints=edits)
    reply = editor.receive()
    assert [(each["outside"], each["stale"]) for each in reply["plugins"]] == [(5000, 2000)] * 32
    assert (len(reply["edits"]), len(reply["hints"])) == (32 * 5000, 32 * 8000)
    assert (reply["edits"][0]["start"], reply["edits"][-1]["end"]) == (50_000, 549_932)
    for peer in plugins + [editor]:
        peer.close()


def time_combining(relay, answers):
    """Returns how long a reply took to start once its last plugin had left, and the reply."""
    last, editor = relay.plugin("last"), relay.editor_with("a" * MAX_SIZE)
    plugins = [relay.plugin(f"plugin-{i}", -i) for i in range(len(answers))]
    editor.ask(1, 0, deadline_ms=60_000)
    for peer, answer in zip(plugins, answers):
        peer.send_answer(peer.receive()["id"], answer)
    for peer in plugins:
        peer.close()
    started = time.monotonic()
    last.close()
    editor.lines.peek(1)
    delay = time.monotonic() - started
    reply = editor.lines.readline()
    editor.close()
    return delay, reply


def groups_are_as_quick_as_lone_edits(relay):
    """Each edit goes before all that its plugin has listed so far, which is worst for a list."""
    edits = [[edit(i * 100 + n, i * 100 + n + 1) for i in range(9999, -1, -1)] for n in range(4)]

    def best_time(answers):
        runs = [time_combining(relay, answers) for _ in range(5)]
        assert len(json.loads(runs[0][1])["edits"]) == 40_000
        return min(delay for delay, _ in runs)

    lone = best_time([encoded(edits=own) for own in edits])
    for size in [1, 2, 100, 10_000]:
        grouped = best_time([encoded(groups=divided(own, size)) for own in edits])
        print(f"  groups of {size}: {grouped / lone:.1f} times as long as lone edits")
        assert grouped < 5 * lone, (size, grouped, lone)  # The groups' reports take time to write.


def most_groups(relay):
    """31 plugins send 10,000 groups each, with the longest labels, and all watch the whole text."""
    more = {"label": "\1" * 200, "watch": [{"start": 0, "end": MAX_SIZE}]}
    groups = divided([edit(i * 100, i * 100 + 99) for i in range(10_000)], 1, **more)
    _, reply = time_combining(relay, [encoded(groups=groups)] * 31)
    assert reply.count(b'"status":"included"') == 10_000
    assert reply.count(b'"collides_with":"plugin-0"') == 300_000
    assert reply.endswith(b'"group":309999}],"collides_with":"plugin-0"}]}\n')


def long_lines_both_ways(relay):
    """A plugin with one thread writes long answers while long requests are queued for it."""
    text = "😀" * MAX_SIZE
    formatter, editor = relay.plugin("format"), relay.editor_with(text)

    def answer_each():
        for _ in range(6):
            request = formatter.receive()
            formatter.send(type="answer", id=request["id"], edits=[edit(0, MAX_SIZE, text)])

    with ThreadPoolExecutor() as pool:
        answering = pool.submit(answer_each)
        for id in range(6):
            editor.ask(id, MAX_SIZE, deadline_ms=30_000)
        for id in range(6):
            assert editor.receive()["edits"] == [{"source": "format", **edit(0, MAX_SIZE, text)}]
        answering.result()

    formatter.socket.sendall(b'{"type":"answer","id":0}'.ljust(MAX_LINE) + b"\n")
    editor.ask(6, 0)
    assert formatter.receive()["type"] == "request"
    formatter.socket.sendall(b" " * (MAX_LINE + 2))
    assert formatter.receive()["code"] == "too_long"
    formatter.close()
    editor.close()


def check_answer_counts(relay, size, queued, then):
    """A plugin answers the first of many requests at once, and then does `then`."""
    name = f"{then.__name__}-{size}"
    slow, editor = relay.plugin(name), relay.editor_with("a" * size)
    editor.ask(0, 0, deadline_ms=10_000)
    id = slow.receive()["id"]
    for later in range(1, queued + 1):
        editor.ask(later, 0, deadline_ms=60_000)
    wait_until_read(editor)
    time.sleep(0.1)  # The plugin's socket fills up.
    slow.send(type="answer", id=id, edits=[edit(0, 1)])
    then(slow)

    reply = next(each for each in iter(editor.receive, None) if each["id"] == 0)
    assert reply["edits"] == [{"source": name, **edit(0, 1)}], reply
    editor.close()
    if not slow.lines.closed:
        slow.close()


def hang(peer):
    pass


def read_one_more(peer):
    peer.receive()


def talk_nonsense(peer):
    peer.socket.sendall(b"oops\n")


def crash(peer):
    peer.lines.close()
    peer.socket.close()


def answers_of_a_plugin_that_is_behind(relay):
    """A timely answer counts, however far behind its plugin is and whatever it does next."""
    for size, queued in [(10, 1), (100_000, 127), (MAX_SIZE, 20)]:
        for then in [hang, read_one_more, talk_nonsense, crash]:
            check_answer_counts(relay, size, queued, then)


def plugin_that_is_slower_than_the_typing(relay):
    """It's asked every 100 ms and takes 150, so it skips what it can't finish in time."""
    slow, editor = relay.plugin("slow"), relay.editor_with("teh cat")

    def answer_in_time():
        for _ in range(50):
            request = slow.receive()
            if request["deadline_at_ms"] - time.time() * 1000 >= 200:
                time.sleep(0.15)
                slow.send(type="answer", id=request["id"], edits=[edit(0, 3, "the")])

    with ThreadPoolExecutor() as pool:
        answering = pool.submit(answer_in_time)
        for id in range(50):
            editor.ask(id, 7)
            time.sleep(0.1)
        answering.result()
    replies = [editor.receive() for _ in range(50)]
    fixed = [reply["id"] for reply in replies if reply["edits"]]
    assert len(fixed) >= 30 and max(fixed) >= 45, fixed
    editor.close()
    slow.close()


def largest_document(relay):
    editor = relay.editor_with("😀" * (MAX_SIZE + 1))
    assert editor.receive()["code"] == "too_large"
    editor.send(type="open", document="a", language="prose", version=0, text="😀" * MAX_SIZE)
    editor.send(type="change", document="a", version=1, **edit(0, 0))
    assert editor.receive()["code"] == "too_large"
    editor.ask(1, 0)
    assert editor.receive()["code"] == "not_open"
    editor.close()


def longest_request(relay):
    """Everything in it is at its limit, in characters that take six bytes to write."""
    name, document = "\1" * 64, "\1" * 4096
    reader = relay.plugin("reader", kind=name)
    editor = Peer(relay.port, type="editor")
    editor.send(type="open", document=document, language=name, version=0, text="\1" * MAX_SIZE)
    starts = range(MAX_SIZE - 20_000, MAX_SIZE, 2)
    regions = [{"start": at, "end": at + 1, "language": name} for at in starts]
    request = dict(id=1, document=document, kind=name, start=0, end=0, deadline_ms=60_000)
    editor.send(type="request", regions=regions, **request)
    line = reader.lines.readline()
    assert len(json.loads(line)["regions"]) == 20_001 and len(line) <= MAX_LINE
    editor.close()
    reader.close()


def time_reply(editor, deadline_ms, then=b"", kind="fix"):
    """Asks a silent plugin, sends `then`, and returns the reply and how long it took.

    No reply may be early, or over MAX_LATENESS late. A busy machine can hold up any process, so a
    thread that only sleeps measures how long it's held up meanwhile, and just that is excused.
    """
    replied = threading.Event()

    def measure_stalls():
        stalled, last = 0, started
        while True:
            is_over = replied.wait(0.005)
            now = time.monotonic()
            stalled, last = stalled + max(now - last - 0.007, 0), now
            if is_over:
                return stalled

    with ThreadPoolExecutor() as pool:
        started = time.monotonic()
        stalls = pool.submit(measure_stalls)
        try:
            editor.ask(1, 0, kind, deadline_ms=deadline_ms)
            pool.submit(editor.socket.sendall, then)
            reply = editor.receive()
            delay = time.monotonic() - started
        finally:
            replied.set()

    assert reply["plugins"][0]["status"] == "timed_out"
    lateness = delay - deadline_ms / 1000
    assert -0.001 <= lateness < MAX_LATENESS + stalls.result(), (lateness, stalls.result())
    return reply, delay


def deadline_with_a_stuck_plugin(relay):
    """The plugin never reads, so its socket fills up."""
    stuck, editor = relay.plugin("stuck"), relay.editor_with("😀" * MAX_SIZE)
    wait_until_read(editor)
    delays = [time_reply(editor, 200)[1] for _ in range(9)]
    assert sorted(delays)[4] < 0.3, delays  # Most are on time with nothing excused.
    editor.close()
    stuck.close()


def deadline_in_a_burst_of_changes(relay):
    """Each change moves the whole of the largest document, so the burst outlasts the deadline."""
    silent, editor = relay.plugin("silent"), relay.editor_with("😀" * (MAX_SIZE - 1))
    burst = burst_of([edit(0, 0), edit(0, 1, "")] * 2000)
    for _ in range(5):
        wait_until_read(editor)
        time_reply(editor, 50, then=burst)
    editor.close()
    silent.close()


@contextmanager
def editor_that_keeps_asking(relay, ask):
    """Meanwhile, an editor with next to nothing open is passed to `ask`, over and over."""
    editor, is_over = relay.editor_with("teh"), threading.Event()

    def keep_asking():
        while not is_over.is_set():
            ask(editor)

    with ThreadPoolExecutor() as pool:
        asking = pool.submit(keep_asking)
        try:
            yield
        finally:
            is_over.set()
        asking.result()
    editor.close()


@contextmanager
def bystander(relay):
    """Meanwhile, another editor keeps asking a silent plugin, and each reply has to be on time."""
    silent = relay.plugin("silent", kind="other")
    with editor_that_keeps_asking(relay, lambda editor: time_reply(editor, 10, kind="other")):
        yield
    silent.close()


def deadline_beside_the_largest_reply(relay):
    plugins, editor = relay.many_plugins(31), relay.editor_with("a" * 5000)
    editor.ask(1, 0, deadline_ms=60_000)
    (id,) = {peer.receive()["id"] for peer in plugins}
    edits = [edit(i, i + 1, "\n" * 750) for i in range(5000)]
    answer = encoded(edits=edits, hints=edits)
    with bystander(relay):
        for peer in plugins:
            peer.send_answer(id, answer)
        size = 0
        while not (piece := editor.lines.readline(1 << 20)).endswith(b"\n"):
            assert piece
            size += len(piece)
        wait_until_read(editor)
    assert size > 31 * 10_000 * 1500
    for peer in plugins + [editor]:
        peer.close()


def deadline_beside_long_lines(relay):
    """Many peers finish a line at once, of the sort that takes longest to read."""
    junk = b'{"junk":[' + b"0," * (MAX_LINE // 2 - 50) + b'0],"type":"close"}'
    for join in [relay.plugin, lambda _: relay.editor_with("")]:
        peers = [join(f"plugin-{i}") for i in range(12)]
        with bystander(relay):
            for peer in peers:
                peer.socket.sendall(junk)
            time.sleep(0.1)
            for peer in peers:
                peer.socket.sendall(b"\n")
            assert [peer.receive()["code"] for peer in peers] == ["bad_message"] * 12
        for peer in peers:
            peer.close()


def deadline_beside_refused_answers(relay):
    """Many plugins send the most groups that fit in a line, and are still there afterward."""
    plugins, editor = relay.many_plugins(12), relay.editor_with("teh")
    answer = encoded(groups=divided([edit(0, 0)], 1) * (MAX_LINE // 67))
    assert MAX_LINE * 0.98 < len(answer) < MAX_LINE - 45  # That leaves room for the type and id.
    editor.ask(1, 0, deadline_ms=60_000)
    (id,) = {peer.receive()["id"] for peer in plugins}
    with bystander(relay):
        for peer in plugins:
            peer.send_answer(id, answer)
        assert [each["status"] for each in editor.receive()["plugins"]] == ["refused"] * 12
    editor.ask(2, 0)
    assert [peer.receive()["type"] for peer in plugins] == ["request"] * 12
    for peer in plugins + [editor]:
        peer.close()


def deadline_beside_long_requests(relay):
    """Each of many plugins is sent the document that takes longest to write."""
    plugins, editor = relay.many_plugins(31), relay.editor_with("\1" * MAX_SIZE)
    wait_until_read(editor)
    with bystander(relay):
        time_reply(editor, 20)
    for peer in plugins + [editor]:
        peer.close()


def deadline_beside_many_edits(relay):
    """Eight replies of 600,000 suggestions are combined at once, when the last plugin leaves."""
    last, *plugins = relay.many_plugins(31)
    editors = [relay.editor_with("a" * 10_000) for _ in range(8)]
    edits = [edit(i, i + 1) for i in range(10_000)]
    answer = encoded(edits=edits, hints=edits)
    for editor in editors:
        editor.ask(1, 0, deadline_ms=60_000)
        for peer in plugins:
            peer.send_answer(peer.receive()["id"], answer)
    for peer in plugins:
        peer.close()
    with bystander(relay):
        last.close()
        for editor in editors:
            assert editor.lines.readline().count(b'"answered"') == 30
    for editor in editors:
        editor.close()


def greedy_editor(relay):
    """Fills the relay with requests to a silent plugin, until it's told that there's no room."""
    greedy = relay.editor_with("😀" * MAX_SIZE)
    for request in range(128):
        greedy.ask(request, 0, deadline_ms=60_000)
    assert greedy.receive()["code"] == "full"
    return greedy


def receive_reply_or_full(editor, id):
    response = editor.receive()
    assert response["type"] == "reply" or response["code"] == "full", response
    assert (response["document"], response["id"]) == ("a", id)
    return response


def ask_nobody(editor):
    """No plugin answers this kind, so there has to be a response at once."""
    editor.ask(99, 3, "nobody's")
    return receive_reply_or_full(editor, 99)


def check_recovers(editor):
    """Its document is still open, it's sent no second response, and the memory is soon free."""
    for _ in range(100):
        if ask_nobody(editor)["type"] == "reply":
            return
        time.sleep(0.05)
    assert False, "the relay is still full"


def answer_beside_a_greedy_editor(relay, text):
    """One editor's requests to a silent plugin fill the relay, and then another's plugin answers.

    Returns the response, and the peers other than the greedy editor, which has left.
    """
    spell, editor = relay.plugin("spell", kind="other"), relay.editor_with("teh")
    editor.ask(1, 3, "other", deadline_ms=60_000)
    id = spell.receive()["id"]
    silent, greedy = relay.plugin("silent"), greedy_editor(relay)
    spell.send(type="answer", id=id, edits=[edit(0, 3, text)])
    response = receive_reply_or_full(editor, 1)
    greedy.close()
    check_recovers(editor)
    return response, [silent, editor, spell]


def short_answer_when_memory_is_short(relay):
    reply, peers = answer_beside_a_greedy_editor(relay, "x")
    assert reply["edits"] == [{"source": "spell", **edit(0, 3)}], reply
    for peer in peers:
        peer.close()


def long_answer_when_memory_is_short(relay):
    _, peers = answer_beside_a_greedy_editor(relay, "x" * 6_000_000)
    for peer in peers:
        crash(peer)  # The relay may already have cut a plugin off.


def reply_of_five_long_hints(relay):
    plugins, editor = relay.many_plugins(5, "other"), relay.editor_with("teh")
    editor.ask(1, 3, "other", deadline_ms=60_000)
    for peer in plugins:
        peer.send(type="answer", id=peer.receive()["id"], hints=[edit(0, 3, "x" * 15_000_000)])
    receive_reply_or_full(editor, 1)
    check_recovers(editor)


def responses_to(relay, count, hints, documents, is_crowded):
    """Two editors have that many large documents, and get `hints` from each of `count` plugins."""
    last, *plugins = relay.many_plugins(count + 1, "other")
    silent, editors = relay.plugin("silent"), [relay.editor_with("teh"), relay.editor_with("teh")]
    for editor in editors:
        for name in range(documents):
            text = "a" * MAX_SIZE
            editor.send(type="open", document=str(name), language="prose", version=0, text=text)
        editor.ask(1, 0, "other", deadline_ms=60_000)
        editor.ask(2, 0, deadline_ms=60_000)
        wait_until_read(editor)
    ids = [[peer.receive()["id"] for _ in editors] for peer in plugins]
    greedy = greedy_editor(relay) if is_crowded else None

    answer = encoded(hints=hints)
    for peer, own in zip(plugins, ids):
        with suppress(ConnectionError):  # A plugin is still cut off if its answer doesn't fit.
            for id in own:
                peer.send_answer(id, answer)
        with suppress(OSError):
            peer.close()
    with editor_that_keeps_asking(relay, ask_nobody):
        last.socket.shutdown(socket.SHUT_WR)
        responses = [receive_reply_or_full(editor, 1) for editor in editors]

    if greedy:
        greedy.close()
    crash(silent)
    for editor in editors:
        assert receive_reply_or_full(editor, 2)["type"] == "reply"
        check_recovers(editor)
        editor.close()
    return [each["type"] for each in responses]


def one_long_hint(size):
    return [edit(0, 3, "x" * size)]


def one_escaped_hint(size):
    return [edit(0, 3, "\1" * (size // 6))]  # Each of these takes six bytes to write.


def most_hints(size):
    return [edit(0, 3, "x" * (size // 10_000))] * 10_000


# How many plugins answer, and with how many bytes of hints each.
LOADS = {
    "tiny": (1, 6),
    "small": (5, 600_000),
    "medium": (4, 4_000_000),
    "large": (5, 10_000_000),
    "huge": (9, 15_000_000),
}


def growing_reply(shape, load, documents, is_crowded, relay):
    """Replies of each shape grow past what fits, beside open documents and waiting requests."""
    count, size = LOADS[load]
    seen = responses_to(relay, count, shape(size), documents, is_crowded)
    case = (shape.__name__, load, documents, is_crowded, seen)
    if load == "tiny" or (load in ["small", "medium"] and not is_crowded):
        assert seen == ["reply"] * 2, case
    if load == "huge" and not is_crowded:
        assert "error" in seen, case


def unusable_tokens(_relay):
    """The relay mustn't start, or it would let anyone in. A scene can't set an empty variable."""
    for tokens in ["", " ", "editor", "editor:"]:
        command = [PROGRAM, "--port", "0"]
        run = subprocess.run(command, env={"TOKENS": tokens}, capture_output=True, timeout=5)
        assert run.returncode == 2 and b"TOKENS" in run.stderr, run


CHECKS = [
    unusable_tokens,
    random_typing,
    typing_before_an_answer,
    most_plugins_and_edits,
    most_edits_around_a_selection,
    groups_are_as_quick_as_lone_edits,
    most_groups,
    long_lines_both_ways,
    answers_of_a_plugin_that_is_behind,
    plugin_that_is_slower_than_the_typing,
    largest_document,
    longest_request,
    deadline_with_a_stuck_plugin,
    deadline_in_a_burst_of_changes,
    deadline_beside_the_largest_reply,
    deadline_beside_long_lines,
    deadline_beside_refused_answers,
    deadline_beside_long_requests,
    deadline_beside_many_edits,
]

SHAPES = [one_long_hint, one_escaped_hint, most_hints]
SHORT_MEMORY_CHECKS = [
    short_answer_when_memory_is_short,
    long_answer_when_memory_is_short,
    reply_of_five_long_hints,
    *(partial(growing_reply, *case) for case in product(SHAPES, LOADS, [0, 8], [False, True])),
]


def run_batch(settings, checks):
    with running_relay(settings) as relay:
        for check in checks:
            started = time.monotonic()
            check(relay)
            name = getattr(check, "func", check).__name__
            print(f"{name}: {time.monotonic() - started:.1f} s", flush=True)


def run(batches, at_once=1, **settings):
    """Each batch of checks gets a new relay, with `settings` in its environment."""
    with ProcessPoolExecutor(at_once, multiprocessing.get_context("fork")) as pool:
        list(pool.map(partial(run_batch, settings), batches))


run([CHECKS])  # Many of these go by the clock, so nothing runs beside them.
run([[check] for check in SHORT_MEMORY_CHECKS], at_once=3, STET_MEMORY="300M")
