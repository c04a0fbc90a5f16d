#!/usr/bin/env python3
"""Checks on real sockets that a stalled end's bytes don't outlive their two seconds.

The simulated network has no send buffers, so only this shows what the system goes on delivering
after the relay has finished with a connection. Each check has a relay of its own, and they all run
at once. The test runner sets PROGRAM, and starts this in an empty folder.
"""
import contextlib
import fcntl
import os
import select
import signal
import socket
import struct
import subprocess
import tempfile
import termios
import time
from concurrent.futures import ThreadPoolExecutor

from ends import environment, put_timetable, session, stamp, token


class End:
    """A connection that reads only when it's told to, and has a receive buffer of 8 KB."""

    def __init__(self, port, party, request):
        self.socket = socket.socket()
        self.socket.setsockopt(socket.SOL_SOCKET, socket.SO_RCVBUF, 8192)
        self.socket.settimeout(15)
        self.socket.connect(("127.0.0.1", port))
        self.socket.sendall(f"HELLO {token(party)}\n{request}\n".encode())
        assert self.line() == ["OK", party]

    def line(self):
        line = b""
        while (byte := self.socket.recv(1)) not in (b"\n", b""):
            line += byte
        return line.decode().split()

    def answer_go(self):
        word, _, count = self.line()
        assert word == "GO", word
        self.socket.sendall(bytes(int(count)))

    def receive_up_to(self, total):
        held = 0
        while held < total:
            word, offset, count = self.line()
            assert word == "DATA", word
            held = int(offset)
            while held < int(offset) + int(count):
                piece = self.socket.recv(int(offset) + int(count) - held)
                assert piece, "the connection has ended"
                held += len(piece)
            self.socket.sendall(f"GOT {held}\n".encode())

    def is_cut(self):
        """Whether a reset has come. Nothing can then cross the link in either direction."""
        poll = select.poll()
        poll.register(self.socket, select.POLLHUP)
        return bool(poll.poll(0))

    def bytes_held(self):
        return struct.unpack("i", fcntl.ioctl(self.socket, termios.FIONREAD, bytes(4)))[0]

    def read_all(self):
        """Returns how many bytes come before the connection ends or falls silent."""
        total = 0
        self.socket.settimeout(1)
        with contextlib.suppress(ConnectionResetError, socket.timeout):
            while piece := self.socket.recv(1 << 16):
                total += len(piece)
        return total


class Relay:
    """A link that opens at T. ct1 has a session from T+4 to T+12, and six seconds' bytes to get."""

    def __init__(self, rate):
        self.rate = rate
        self.t = int(time.time()) + 4
        self.folder = tempfile.mkdtemp(dir=".")
        self.put_session_at(4)
        flags = ["--listen", "127.0.0.1:0", "--timetable", "timetable"]
        self.process = subprocess.Popen(
            [os.environ["PROGRAM"], *flags],
            env=environment(["ct1"], ["ann"]),
            cwd=self.folder,
            stdout=subprocess.PIPE,
            stderr=subprocess.DEVNULL,
        )
        self.port = int(self.process.stdout.readline().split(b":")[-1])

    def put_session_at(self, session_start):
        link = [f"capacity {self.rate}", f"capacity 0 {stamp(0)} {stamp(self.t)}"]
        in_use = session("ct1", self.t + session_start, 12 - session_start)
        put_timetable([*link, in_use], self.folder)

    def wait_until(self, seconds):
        time.sleep(max(self.t + seconds - time.time(), 0))

    def dial_sender(self):
        return End(self.port, "ann", f"SEND ct1 update {6 * self.rate} {stamp(self.t + 30)}")

    def dial_receiver(self):
        return End(self.port, "ct1", f"RECEIVE ann update {6 * self.rate} {stamp(self.t + 30)} 0")

    def pair(self):
        sender = self.dial_sender()
        assert sender.line() == ["WAITING"]
        receiver = self.dial_receiver()
        assert sender.line() == receiver.line() == ["PROMISED", stamp(self.t + 30)]
        return sender, receiver


def a_receiver_that_stalls_is_cut(relay):
    ann, ct1 = relay.pair()
    ann.answer_go()
    ann.answer_go()
    assert not ann.is_cut() and not ct1.is_cut()

    relay.wait_until(2.7)
    held, were_cut = ct1.bytes_held(), ann.is_cut() and ct1.is_cut()
    relay.wait_until(6)
    late = ct1.read_all() - held
    assert late <= 0, f"{late} bytes reached ct1 in its session"
    assert were_cut, "the ends weren't cut at T+2"


def a_cancel_doesnt_leave_bytes_on_their_way(relay):
    ann, ct1 = relay.pair()
    ann.answer_go()
    ann.answer_go()
    relay.wait_until(1.5)
    cancel(relay)

    relay.wait_until(3)
    held = ct1.bytes_held()
    relay.wait_until(6)
    late = ct1.read_all() - held
    assert late <= 0, f"{late} bytes reached ct1 in its session"


def cancel(relay):
    assert End(relay.port, "ann", "CANCEL ann ct1 update").line() == ["CANCELED"]


def an_end_that_keeps_up_still_hears_why_it_is_sent_away(relay, role):
    """It takes a second and a half over each grant, and a cancel comes while it has two."""
    ann, ct1 = relay.pair()
    if role == "receiver":
        ann.answer_go()
        ann.answer_go()
    relay.wait_until(1.2)
    cancel(relay)
    for second in [0, 1]:
        relay.wait_until(second + 1.5)
        if role == "sender":
            ann.answer_go()
        else:
            ct1.receive_up_to((second + 1) * 50_000)

    end = ann if role == "sender" else ct1
    assert end.line() == ["ERR", "canceled"] and end.socket.recv(1) == b""


def a_receiver_that_keeps_up_isnt_cut(relay, delay):
    """It reads each second's bytes late, so the next second's are waiting behind them."""
    ann, ct1 = relay.pair()
    with ThreadPoolExecutor(1) as pool:
        pool.submit(lambda: [ann.answer_go() for _ in range(3)])
        for second in range(3):
            relay.wait_until(second + delay)
            ct1.receive_up_to((second + 1) * relay.rate)
    assert not ann.is_cut() and not ct1.is_cut()


# Each way for the relay to be done with an end that has nothing in flight, and its last line.
MISSTEPS = {
    "SEND ann log 1000000000 2199-01-01T00:00:00Z": ["ERR", "unasked"],
    "RECEIVE ann log 5 2199-01-01T00:00:00Z 0\nGOT 5": ["ERR", "receipt"],
    "RECEIVE ann log 5 2199-01-01T00:00:00Z 0": ["ERR", "syntax"],  # a line that's too long
    "SEND nobody log 5 2199-01-01T00:00:00Z": ["ERR", "peer"],
    "CANCEL ct1 ann log": ["ERR", "unknown"],
    "nonsense": ["ERR", "syntax"],
}


def an_end_that_wont_stop_sending_is_cut(relay, request):
    """ct1 writes in its session without being asked, and reads nothing until it's cut."""
    relay.wait_until(4)
    ct1 = End(relay.port, "ct1", request)
    with contextlib.suppress(ConnectionError):
        while time.time() < relay.t + 6:
            ct1.socket.sendall(bytes(10_000))
            time.sleep(0.02)
    assert ct1.is_cut(), "it was still sending after two seconds"
    assert MISSTEPS[request] in [ct1.line(), ct1.line()]


def add_a_session_for_now(relay):
    relay.put_session_at(0)
    relay.process.send_signal(signal.SIGHUP)


# Each way for a transfer's connections to end, given the relay, the stalled end and the other one.
ENDINGS = {
    "nothing": lambda relay, stalled, other: None,
    "cancel": lambda relay, stalled, other: cancel(relay),
    "new sender": lambda relay, stalled, other: relay.dial_sender(),
    "new receiver": lambda relay, stalled, other: relay.dial_receiver(),
    "other end leaves": lambda relay, stalled, other: other.socket.close(),
    "half close": lambda relay, stalled, other: stalled.socket.shutdown(socket.SHUT_WR),
    "bad line": lambda relay, stalled, other: stalled.socket.sendall(b"nonsense\n"),
    "long line": lambda relay, stalled, other: stalled.socket.sendall(bytes(2000)),
    "bad receipt": lambda relay, stalled, other: stalled.socket.sendall(b"GOT 300000\n"),
    "shutdown": lambda relay, stalled, other: relay.process.terminate(),
    "crash": lambda relay, stalled, other: relay.process.kill(),
    "session": lambda relay, stalled, other: add_a_session_for_now(relay),
}
AFTER_A_CANCEL = ["shutdown", "crash", "session"]


def a_stalled_end_is_cut_in_time(relay, role, endings):
    ann, ct1 = relay.pair()
    if role == "receiver":
        ann.answer_go()
    stalled, other = (ct1, ann) if role == "receiver" else (ann, ct1)
    for n, ending in enumerate(endings):
        relay.wait_until(0.3 + n * 0.3)
        ENDINGS[ending](relay, stalled, other)

    relay.wait_until(1.7 if "session" in endings else 2.7)
    assert stalled.is_cut()


def run(check, *arguments, rate=50_000):
    relay = Relay(rate)
    try:
        check(relay, *arguments)
    except Exception as error:
        return f"{check.__name__}{list(arguments)} at {rate}: {error!r}"
    finally:
        relay.process.kill()
        relay.process.wait()


with ThreadPoolExecutor(100) as pool:
    results = [
        pool.submit(run, a_receiver_that_stalls_is_cut),
        pool.submit(run, a_cancel_doesnt_leave_bytes_on_their_way),
    ]
    for request in MISSTEPS:
        results.append(pool.submit(run, an_end_that_wont_stop_sending_is_cut, request))
    for role in ["sender", "receiver"]:
        results.append(pool.submit(run, an_end_that_keeps_up_still_hears_why_it_is_sent_away, role))
        for endings in [[it] for it in ENDINGS] + [["cancel", it] for it in AFTER_A_CANCEL]:
            results.append(pool.submit(run, a_stalled_end_is_cut_in_time, role, endings))
    for rate in [1_000, 50_000, 250_000, 500_000, 1_000_000, 2_000_000, 4_000_000]:
        for delay in [0.6, 1.2]:
            results.append(pool.submit(run, a_receiver_that_keeps_up_isnt_cut, delay, rate=rate))

failures = [result.result() for result in results if result.result()]
assert not failures, "\n".join(failures)
