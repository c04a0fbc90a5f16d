#!/usr/bin/env python3
"""Checks what the built relay does just after it has been held up, by an edit or by a signal.

Work takes no time in the simulated tests, so only the built program shows this.
"""
import asyncio
import signal
import time

from crowds import FREE, RATE, book_logs, rarely_free_scanners, standings
from ends import EARLY, MIDWAY, End, answer_to, booking, finish, move, next_second, put_timetable
from ends import request, run_checks, session, stamp, start, stop, wait_until


async def an_edit_of_a_large_timetable_stops_a_transfer_only_for_a_while():
    now = int(time.time())
    timetable = rarely_free_scanners(now)
    server = start("edit", timetable)
    await book_logs(range(199), 190_000_000, now)

    began = await next_second(EARLY)
    answer, ends = await request(FREE, "patch", 500_000, began + 100)
    assert answer[0] == "PROMISED", answer
    done = asyncio.ensure_future(finish(ends))
    await wait_until(began + 3)
    put_timetable(timetable + [session(FREE, now + 500_000, 3600)])
    await asyncio.wait_for(done, 30)

    times = [when for when, _ in ends[1].arrivals]
    longest = max(later - earlier for earlier, later in zip(times, times[1:]))
    print(f"the edit stopped the transfer for {longest:.1f} s")
    assert longest <= 10
    assert await standings() == ["promised"] * 199
    stop(server)


async def requests_that_waited_through_a_stop_are_judged_by_the_clock():
    server = start("judged", [f"capacity {RATE}"])
    ann, bo, receiver = [await End().dial(party) for party in ["ann", "bo", "scanner2"]]
    now = await next_second(EARLY)
    patch = booking("scanner0", "patch", 50_000, now + 100, now + 111)
    assert await answer_to(patch) == ["PROMISED", stamp(now + 111)]
    sender = await End().dial("bo", f"SEND scanner2 log 100000 {stamp(now + 8)}")
    assert await sender.line() == ["WAITING"]

    await wait_until(now + MIDWAY)
    server.send_signal(signal.SIGSTOP)
    await wait_until(now + 5 + EARLY)
    ann.writer.write(f"{move('scanner0', 'patch', now + 1, now + 3)}\nLIST\n".encode())
    bo.writer.write(f"{booking('scanner1', 'log', 1000, now, now + 4, 'bo')}\n".encode())
    receiver.writer.write(f"RECEIVE bo log 100000 {stamp(now + 8)} 0\n".encode())
    await asyncio.sleep(0.1)  # so that all three requests are waiting when it wakes
    server.send_signal(signal.SIGCONT)

    for end, earliest in [(ann, 8), (bo, 8), (sender, 9), (receiver, 9)]:
        answer = await end.line()
        assert answer == ["REFUSED", stamp(now + earliest)], answer
    assert await ann.line() == ["TRANSFER", *patch.split()[1:], "0", "none", "promised"]
    stop(server)


run_checks(
    an_edit_of_a_large_timetable_stops_a_transfer_only_for_a_while,
    requests_that_waited_through_a_stop_are_judged_by_the_clock,
)
