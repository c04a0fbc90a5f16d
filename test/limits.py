#!/usr/bin/env python3
"""Runs the built relay on real sockets and the real clock, at the largest sizes that it allows."""
import asyncio
import calendar
import random
import time

from ends import PORT, SCANNERS, End, answer_to, booking, finish, move, request, run_checks
from ends import put_timetable, session, stamp, start, stop, token


async def a_promise_survives_a_kill_and_waits_for_a_session():
    now = int(time.time())
    timetable = ["capacity 100000", session("scanner0", now, 5)]
    server = start("kill", timetable)
    promised = ["PROMISED", stamp(now + 40)]
    assert (await request("scanner0", "update", 300_000, now + 40))[0] == promised

    server.kill()
    server.wait()
    server = start("kill", timetable)
    rival, _ = await request("scanner0", "rival", 3_300_000, now + 40)
    assert rival[0] == "REFUSED", rival
    answer, ends = await request("scanner0", "update", 300_000, now + 40)
    assert answer == promised

    await finish(ends)
    moved = 0
    for when, count in ends[1].arrivals:
        moved += count
        assert moved <= (int(when) - (now + 5) + 1) * 100_000, "it ran ahead of the plan"
    stop(server)


async def the_most_transfers_fit_around_the_longest_timetable():
    now, rng = int(time.time()), random.Random(2)
    timetable = ["capacity 1000000"]
    for n in range(10_000):
        begins = now + 600 + n * 100 + rng.randrange(100)
        entry = f"capacity {rng.randrange(10**6)}" if n % 10 == 0 else f"session {SCANNERS[n % 23]}"
        timetable.append(f"{entry} {stamp(begins)} {stamp(begins + 1 + rng.randrange(2000))}")
    server = start("large", timetable)

    # These fill most of the twelve days. Their ends hang up, so their time is lent.
    slowest = 0
    for n in range(100):
        began = time.time()
        answer, ends = await request(SCANNERS[n % 23], f"big{n}", 5 * 10**9, now + 10**6 - n * 5000)
        slowest = max(slowest, time.time() - began)
        assert answer[0] == "PROMISED", answer
        for end in ends:
            end.writer.close()

    began = time.time()
    answer, _ = await request("scanner1", "largest", 10**12, now + 10**6)
    slowest = max(slowest, time.time() - began)
    assert answer[0] == "REFUSED"
    assert calendar.timegm(time.strptime(answer[1], "%Y-%m-%dT%H:%M:%SZ")) > now + 10**6
    print(f"the slowest request took {slowest:.3f} s")

    # These can't begin until the link comes back, so all 200 are open at once.
    stop(server)
    held = f"capacity 0 {stamp(now)} {stamp(now + 300)}"
    server = start("large", timetable[:-1] + [held])
    small = [await request(SCANNERS[n], f"small{n}", 30_000, now + 500) for n in range(100)]
    assert all(answer[0] == "PROMISED" for answer, _ in small)
    assert (await request("scanner0", "extra", 1, now + 500))[0] == ["ERR", "full"]

    put_timetable(timetable)
    await finish([end for _, ends in small for end in ends])
    stop(server)


async def the_fastest_link_is_carried():
    server = start("fast", ["capacity 125000000"])
    _, ends = await request("scanner0", "image", 375_000_000, int(time.time()) + 100)
    await finish(ends)
    print(f"375 MB took {ends[1].arrivals[-1][0] - ends[1].arrivals[0][0]:.1f} s")
    stop(server)


async def the_most_cancels_and_arrivals_survive_a_kill():
    now = int(time.time())
    timetable = ["capacity 1000000", session("scanner0", now, 1000)]
    server = start("remembered", timetable)
    names, deadline = [f"{n:0128}" for n in range(1001)], now + 2000

    async def cancel_and_reuse(name):
        moves = [move("scanner0", name, now + 1000, deadline - n) for n in range(8, -1, -1)]
        first = booking("scanner0", name, 1, now + 1000, deadline - 9)
        booker = await End().dial("ann", first, *moves)
        assert [(await booker.line())[0] for _ in range(10)] == ["PROMISED"] * 10
        _, canceled = await request("scanner0", name, 1, deadline)
        assert await answer_to(f"CANCEL ann scanner0 {name}") == ["CANCELED"]
        answer, arrived = await request("scanner0", name, 0, deadline)
        assert answer == ["DONE"], answer
        for end in [booker, *canceled, *arrived]:
            end.writer.close()

    await cancel_and_reuse(names[0])
    for at in range(1, 1001, 20):
        await asyncio.gather(*map(cancel_and_reuse, names[at : at + 20]))

    # A session holds these back, so that they finish together and all wait for the disk at once.
    last = [await request("scanner0", name, 2, deadline) for name in names[:200]]
    put_timetable(timetable[:1])
    await finish([end for _, ends in last for end in ends])
    server.kill()
    server.wait()
    for _, ends in last:
        for end in ends:
            end.writer.close()

    server = start("remembered", timetable)
    for name in names:
        for it in [deadline, deadline - 9]:
            answer = await answer_to(f"SEND scanner0 {name} 1 {stamp(it)}")
            assert answer == (["WAITING"] if name == names[0] else ["ERR", "canceled"]), answer
    for name in names[:200]:
        assert await answer_to(f"SEND scanner0 {name} 2 {stamp(deadline)}") == ["DONE"]
    stop(server)


async def the_most_bookings_are_moved_survive_a_kill_and_are_listed():
    now = int(time.time())
    sessions = [session(SCANNERS[n % 23], now + 600 + n * 100, 1000) for n in range(10_000)]
    timetable = ["capacity 125000000", *sessions]
    server = start("booked", timetable)

    # Each overlaps a hundred others, and the later ones are due sooner.
    lines, slowest = [], 0
    for n in range(201):
        scanner, begins = SCANNERS[n // 50], now + 10**6 - n * 5000
        line = booking(scanner, f"{n:0128}", 5 * 10**11, begins, begins + 500_000)
        began = time.time()
        answer = await answer_to(line, scanner)
        slowest = max(slowest, time.time() - began)
        assert answer == (["PROMISED", line.split()[-1]] if n < 200 else ["ERR", "full"]), answer
        lines.append(["TRANSFER", *line.split()[1:], "0", "none", "promised"])
    print(f"the slowest booking took {slowest:.3f} s")

    # Every fourth is refused a second, and then slips by an hour, which keeps the listing's order.
    slowest = 0
    for n in range(0, 200, 4):
        scanner, begins = SCANNERS[n // 50], now + 10**6 - n * 5000 + 3600
        for deadline, word in [(begins + 1, "REFUSED"), (begins + 500_000, "PROMISED")]:
            began = time.time()
            answer = await answer_to(move(scanner, f"{n:0128}", begins, deadline))
            slowest = max(slowest, time.time() - began)
            assert answer[0] == word, answer
        lines[n][5:7] = stamp(begins), stamp(deadline)
    print(f"the slowest move took {slowest:.3f} s")

    server.kill()
    server.wait()
    server = start("booked", timetable)
    ann = await End().dial("ann", "LIST")
    assert [await ann.line() for _ in range(201)] == lines[199::-1] + [["END"]]
    stop(server)


async def a_party_has_500_connections():
    server = start("quota", ["capacity 1000"])
    held = [await End().dial("scanner0") for _ in range(500)]
    reader, writer = await asyncio.open_connection("127.0.0.1", PORT)
    writer.write(f"HELLO {token('scanner0')}\n".encode())
    assert await reader.read() == b"ERR busy\n"
    await End().dial("scanner1")

    held[0].writer.write_eof()
    await held[0].reader.read()
    await End().dial("scanner0")
    stop(server)


run_checks(
    a_promise_survives_a_kill_and_waits_for_a_session,
    the_most_transfers_fit_around_the_longest_timetable,
    the_fastest_link_is_carried,
    the_most_cancels_and_arrivals_survive_a_kill,
    the_most_bookings_are_moved_survive_a_kill_and_are_listed,
    a_party_has_500_connections,
)
