"""Starts the built relay, and plays the ends of its transfers, for the scripts here.

The test runner sets PROGRAM and PORT, and starts each script in an empty folder.
"""
import asyncio
import os
import random
import subprocess
import time

PORT = int(os.environ["PORT"])
SCANNERS = [f"scanner{n}" for n in range(256)]
ENGINEERS = ["ann", "bo", "cy", "di"]
PATTERN = random.Random(1).randbytes(1_000_003)
servers = []

# Points in a second. The relay hands out a second's grants as it begins.
EARLY = 0.1  # The grants are out, and there's time for a request to be judged in the same second.
MIDWAY = 0.5  # It's as far as can be from one second's grants and from the next's.
LATE = 0.9  # Work that begins now is still going on when the next grants are due.


def stamp(second):
    return time.strftime("%Y-%m-%dT%H:%M:%SZ", time.gmtime(second))


async def wait_until(moment):
    await asyncio.sleep(moment - time.time())


async def next_second(point):
    """Waits until this point in the next second, and returns that second."""
    second = int(time.time()) + 1
    await wait_until(second + point)
    return second


def token(party):
    return f"{party}-0123456789abcdef"


def contents(offset, count):
    """Yields part of the bytes that every transfer here holds, in pieces."""
    end = offset + count
    while offset < end:
        piece = memoryview(PATTERN)[offset % len(PATTERN) :][: end - offset]
        offset += len(piece)
        yield piece


def session(scanner, begins, length):
    return f"session {scanner} {stamp(begins)} {stamp(begins + length)}"


def put_timetable(timetable, folder="."):
    with open(f"{folder}/timetable.new", "w") as file:
        file.write("\n".join(timetable))
    os.rename(f"{folder}/timetable.new", f"{folder}/timetable")


def environment(scanners, engineers):
    return os.environ | {
        "SCANNERS": ",".join(f"{name}:{token(name)}" for name in scanners),
        "ENGINEERS": ",".join(f"{name}:{token(name)}" for name in engineers),
    }


def start(data, timetable):
    put_timetable(timetable)
    flags = ["--listen", f"127.0.0.1:{PORT}", "--timetable", "timetable", "--data", data]
    server = subprocess.Popen(
        [os.environ["PROGRAM"], *flags],
        env=environment(SCANNERS, ENGINEERS),
        stdout=subprocess.PIPE,
    )
    servers.append(server)
    assert server.stdout.readline().startswith(b"listening")
    return server


def stop(server):
    server.terminate()
    assert server.wait(20) == 0


class End:
    async def dial(self, party, *request):
        self.reader, self.writer = await asyncio.open_connection("127.0.0.1", PORT)
        self.writer.write("\n".join([f"HELLO {token(party)}", *request, ""]).encode())
        assert await self.line() == ["OK", party]
        self.arrivals = []  # when each piece came, and its size
        self.partners = []  # ends that are only kept connected for its sake
        return self

    async def line(self):
        return (await self.reader.readline()).decode().split()

    async def run(self):
        """Does what the relay asks, and returns the line that ends the transfer."""
        while True:
            match await self.line():
                case ["GO", offset, count]:
                    for piece in contents(int(offset), int(count)):
                        self.writer.write(piece)
                        await self.writer.drain()
                case ["DATA", offset, count]:
                    offset, count = int(offset), int(count)
                    assert await self.reader.readexactly(count) == b"".join(contents(offset, count))
                    self.arrivals.append((time.time(), count))
                    self.writer.write(f"GOT {offset + count}\n".encode())
                case last:
                    return last


async def request(scanner, name, size, deadline):
    """Returns the relay's answer, and the two ends."""
    sender = await End().dial("ann", f"SEND {scanner} {name} {size} {stamp(deadline)}")
    assert await sender.line() == ["WAITING"]
    receiver = await End().dial(scanner, f"RECEIVE ann {name} {size} {stamp(deadline)} 0")
    answer = await receiver.line()
    assert await sender.line() == answer
    return answer, [sender, receiver]


def booking(scanner, name, size, start, deadline, engineer="ann"):
    return f"BOOK {engineer} {scanner} {name} {size} {stamp(start)} {stamp(deadline)}"


def move(scanner, name, start, deadline):
    return f"MOVE ann {scanner} {name} {stamp(start)} {stamp(deadline)}"


async def answer_to(line, party="ann"):
    end = await End().dial(party, line)
    answer = await end.line()
    end.writer.close()
    return answer


async def finish(ends):
    for last in await asyncio.gather(*(end.run() for end in ends)):
        assert last == ["DONE"], last


def run_checks(*checks, seconds_for_each=100):
    try:
        for check in checks:
            asyncio.run(asyncio.wait_for(check(), seconds_for_each))
    finally:
        for server in servers:
            server.kill()
