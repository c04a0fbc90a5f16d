#!/usr/bin/env python3
"""Runs the built relay on real sockets and the real clock, at the largest sizes that it allows.

The test runner sets PROGRAM and PORT, and starts this in an empty folder.
"""
import asyncio
import calendar
import os
import random
import subprocess
import time

PORT = int(os.environ["PORT"])
SCANNERS = [f"scanner{n}" for n in range(256)]
PATTERN = random.Random(1).randbytes(1_000_003)
servers = []


def stamp(second):
    return time.strftime("%Y-%m-%dT%H:%M:%SZ", time.gmtime(second))


def token(party):
    return f"{party}-0123456789abcdef"


def contents(offset, count):
    """Yields part of the bytes that every transfer here holds, in pieces."""
    end = offset + count
    while offset < end:
        piece = memoryview(PATTERN)[offset % len(PATTERN) :][: end - offset]
        offset += len(piece)
        yield piece


def start(data, timetable):
    with open("timetable", "w") as file:
        file.write("\n".join(timetable))
    settings = {
        "SCANNERS": ",".join(f"{name}:{token(name)}" for name in SCANNERS),
        "ENGINEERS": f"ann:{token('ann')}",
    }
    flags = ["--listen", f"127.0.0.1:{PORT}", "--timetable", "timetable", "--data", data]
    server = subprocess.Popen(
        [os.environ["PROGRAM"], *flags], env=os.environ | settings, stdout=subprocess.PIPE
    )
    servers.append(server)
    assert server.stdout.readline().startswith(b"listening")
    return server


def stop(server):
    server.terminate()
    assert server.wait(20) == 0


class End:
    async def dial(self, party, *request):
        self.reader, self.writer = await asyncio.open_connection("127.0.0.1", PORT)
        self.writer.write("\n".join([f"HELLO {token(party)}", *request, ""]).encode())
        assert await self.line() == ["OK", party]
        self.arrivals = []  # when each piece came, and its size
        self.partners = []  # ends that are only kept connected for its sake
        return self

    async def line(self):
        return (await self.reader.readline()).decode().split()

    async def run(self):
        """Does what the relay asks, and returns the line that ends the transfer."""
        while True:
            match await self.line():
                case ["GO", offset, count]:
                    for piece in contents(int(offset), int(count)):
                        self.writer.write(piece)
                        await self.writer.drain()
                case ["DATA", offset, count]:
                    offset, count = int(offset), int(count)
                    assert await self.reader.readexactly(count) == b"".join(contents(offset, count))
                    self.arrivals.append((time.time(), count))
                    self.writer.write(f"GOT {offset + count}\n".encode())
                case last:
                    return last


async def request(scanner, name, size, deadline):
    """Returns the relay's answer, and the two ends."""
    sender = await End().dial("ann", f"SEND {scanner} {name} {size} {stamp(deadline)}")
    assert await sender.line() == ["WAITING"]
    receiver = await End().dial(scanner, f"RECEIVE ann {name} {size} {stamp(deadline)} 0")
    answer = await receiver.line()
    assert await sender.line() == answer
    return answer, [sender, receiver]


async def finish(ends):
    for last in await asyncio.gather(*(end.run() for end in ends)):
        assert last == ["DONE"], last


async def a_promise_survives_a_kill_and_waits_for_a_session():
    now = int(time.time())
    timetable = ["capacity 100000", f"session scanner0 {stamp(now)} {stamp(now + 5)}"]
    server = start("kill", timetable)
    promised = ["PROMISED", stamp(now + 40)]
    assert (await request("scanner0", "update", 300_000, now + 40))[0] == promised

    server.kill()
    server.wait()
    server = start("kill", timetable)
    rival, _ = await request("scanner0", "rival", 3_300_000, now + 40)
    assert rival[0] == "REFUSED", rival
    answer, ends = await request("scanner0", "update", 300_000, now + 40)
    assert answer == promised

    await finish(ends)
    moved = 0
    for when, count in ends[1].arrivals:
        moved += count
        assert moved <= (int(when) - (now + 5) + 1) * 100_000, "it ran ahead of the plan"
    stop(server)


async def the_most_transfers_fit_around_the_longest_timetable():
    now, rng = int(time.time()), random.Random(2)
    timetable = ["capacity 1000000"]
    for n in range(10_000):
        begins = now + 600 + n * 100 + rng.randrange(100)
        entry = f"capacity {rng.randrange(10**6)}" if n % 10 == 0 else f"session {SCANNERS[n % 23]}"
        timetable.append(f"{entry} {stamp(begins)} {stamp(begins + 1 + rng.randrange(2000))}")
    server = start("large", timetable)

    # These fill most of the twelve days. Their ends hang up, so their time is lent.
    slowest = 0
    for n in range(100):
        began = time.time()
        answer, ends = await request(SCANNERS[n % 23], f"big{n}", 5 * 10**9, now + 10**6 - n * 5000)
        slowest = max(slowest, time.time() - began)
        assert answer[0] == "PROMISED", answer
        for end in ends:
            end.writer.close()

    began = time.time()
    answer, _ = await request("scanner1", "largest", 10**12, now + 10**6)
    slowest = max(slowest, time.time() - began)
    assert answer[0] == "REFUSED"
    assert calendar.timegm(time.strptime(answer[1], "%Y-%m-%dT%H:%M:%SZ")) > now + 10**6
    print(f"the slowest request took {slowest:.3f} s")

    # These can't begin until the link comes back, so all 200 are open at once.
    stop(server)
    held = f"capacity 0 {stamp(now)} {stamp(now + 300)}"
    server = start("large", timetable[:-1] + [held])
    small = [await request(SCANNERS[n], f"small{n}", 30_000, now + 500) for n in range(100)]
    assert all(answer[0] == "PROMISED" for answer, _ in small)
    assert (await request("scanner0", "extra", 1, now + 500))[0] == ["ERR", "full"]

    with open("timetable.new", "w") as file:
        file.write("\n".join(timetable))
    os.rename("timetable.new", "timetable")
    await finish([end for _, ends in small for end in ends])
    stop(server)


async def crowded_relay(data):
    """Returns a relay with as much to plan as it can have, and its transfers that are away."""
    now, rng = int(time.time()), random.Random(3)
    timetable = ["capacity 1000000"]
    for n in range(10_000):
        begins = now + 600 + n // 256 * 25_000 + n % 256 * 97
        timetable.append(f"session {SCANNERS[n % 256]} {stamp(begins)} {stamp(begins + 22_000)}")
    server = start(data, timetable)

    away = [(SCANNERS[n], f"big{n}", 3 * 10**9, now + 10**6 - n * 1000) for n in range(1, 191)]
    for transfer in away:
        answer, ends = await request(*transfer)
        assert answer[0] == "PROMISED", answer
        for end in ends:
            end.writer.close()
    return server, away


async def ready_to_ask(scanner, name, size, deadline, has=0):
    """Has a sender wait. Returns its receiver, and the request that would make the relay plan."""
    sender = await End().dial("ann", f"SEND {scanner} {name} {size} {stamp(deadline)}")
    assert await sender.line() == ["WAITING"]
    receiver = await End().dial(scanner)
    receiver.partners.append(sender)
    return receiver, f"RECEIVE ann {name} {size} {stamp(deadline)} {has}"


async def requests_that_are_too_large():
    deadline = int(time.time()) + 10**6
    return [await ready_to_ask(scanner, "new", 10**12, deadline) for scanner in SCANNERS[1:61]]


def hang_up(burst):
    for end, _ in burst:
        for it in [end, *end.partners]:
            it.writer.close()


async def all_at_once(burst):
    """Has each end send its line just before a second begins. Returns the answers' first words."""
    await asyncio.sleep(1.9 - time.time() % 1)
    for end, line in burst:
        end.writer.write(f"{line}\n".encode())
    return {(await end.line())[0] for end, _ in burst}


async def beside(burst, name):
    """Runs a transfer with no time to spare through a burst, and returns the burst's answers."""
    await asyncio.sleep(1.1 - time.time() % 1)
    answer, ends = await request("scanner0", name, 3_000_000, int(time.time()) + 5)
    assert answer[0] == "PROMISED", answer
    answers, _ = await asyncio.gather(all_at_once(burst), finish(ends))

    # A real link needs most of a grant's two seconds, so the relay mustn't use them up.
    delay = max(when % 1 for when, _ in ends[1].arrivals)
    assert delay < 0.5, f"{name} was held up for {delay:.2f} s"
    return answers


async def a_burst_of_requests_costs_nobody_a_promise():
    """It tries each kind of request that makes the relay plan."""
    server, away = await crowded_relay("burst")
    too_large = await requests_that_are_too_large()
    assert await beside(too_large, "beside-refusals") == {"REFUSED"}
    hang_up(too_large)

    resumed = [await ready_to_ask(*transfer, has=1) for transfer in away]
    assert await beside(resumed, "beside-resumptions") == {"PROMISED"}
    hang_up(resumed)

    cancels = [(await End().dial("ann"), f"CANCEL ann {it[0]} {it[1]}") for it in away]
    assert await beside(cancels, "beside-cancels") == {"CANCELED"}
    hang_up(cancels)

    renewed = [await ready_to_ask(*transfer) for transfer in away]
    assert await beside(renewed, "beside-acceptances") == {"PROMISED"}
    stop(server)


async def a_promised_pair_that_dials_in_again_doesnt_wait_behind_new_requests():
    server, _ = await crowded_relay("redial")
    burst = await requests_that_are_too_large()
    await asyncio.sleep(1.1 - time.time() % 1)
    transfer = ("scanner0", "urgent", 1_000_000, int(time.time()) + 5)
    promised, ends = await request(*transfer)
    for end in ends:
        end.writer.close()

    async def come_back():
        await asyncio.sleep(2.1 - time.time() % 1)
        answer, ends = await request(*transfer)
        assert answer == promised and answer[0] == "PROMISED", answer
        await finish(ends)

    await asyncio.gather(all_at_once(burst), come_back())
    stop(server)


async def the_fastest_link_is_carried():
    server = start("fast", ["capacity 125000000"])
    _, ends = await request("scanner0", "image", 375_000_000, int(time.time()) + 100)
    await finish(ends)
    print(f"375 MB took {ends[1].arrivals[-1][0] - ends[1].arrivals[0][0]:.1f} s")
    stop(server)


try:
    for check in [
        a_promise_survives_a_kill_and_waits_for_a_session,
        the_most_transfers_fit_around_the_longest_timetable,
        a_burst_of_requests_costs_nobody_a_promise,
        a_promised_pair_that_dials_in_again_doesnt_wait_behind_new_requests,
        the_fastest_link_is_carried,
    ]:
        asyncio.run(asyncio.wait_for(check(), 100))
finally:
    for server in servers:
        server.kill()
