#!/usr/bin/env python3
"""Checks that the built relay gets going again after an outage, however much it has to plan."""
import asyncio
import contextlib
import signal
import time

from crowds import FREE, RATE, book_logs, rarely_free_scanners, standings
from ends import EARLY, MIDWAY, SCANNERS, finish, next_second, request, run_checks, session
from ends import start, stop


@contextlib.asynccontextmanager
async def running(ends):
    task = asyncio.ensure_future(finish(ends))
    yield
    assert not task.done()
    task.cancel()
    await asyncio.gather(task, return_exceptions=True)


async def expect_every_second_after_a_stop(server, receiver):
    """Stops the relay twice. From two seconds after each, its transfer has to move in every one."""
    for missed in [1, 4]:
        await next_second(MIDWAY)
        server.send_signal(signal.SIGSTOP)
        await asyncio.sleep(missed + 1.2)  # It wakes with 0.3 s of a second left.
        server.send_signal(signal.SIGCONT)
        woke = int(time.time())
        await asyncio.sleep(6)
        seconds = {int(when) - woke for when, _ in receiver.arrivals}
        assert seconds >= {2, 3, 4, 5}, f"after missing {missed} s, it moved in {sorted(seconds)}"


async def a_stop_is_one_outage_when_the_timetable_takes_long_to_read():
    now = int(time.time())
    sessions = [session(SCANNERS[n % 255], now + 1000 + n * 10, 100_005) for n in range(10_000)]
    server = start("overlaps", [f"capacity {RATE}", *sessions])
    _, ends = await request(FREE, "bulk", 10**9, now + 10**6)
    async with running(ends):
        await expect_every_second_after_a_stop(server, ends[1])
    stop(server)


async def a_stop_is_one_outage_when_promises_take_long_to_fit_and_each_second_costs_one():
    now = int(time.time())
    server = start("full", rarely_free_scanners(now))
    await book_logs(range(149), 190_000_000, now)

    # This takes every second that's left, but for one for each of fifty newer bookings.
    began = await next_second(EARLY)
    supply = (now + 970_000 - began - 2) * RATE
    size = supply - 149 * 190_000_000 - 50 * RATE
    answer, ends = await request(FREE, "bulk", size, now + 970_000)
    assert answer[0] == "PROMISED", answer
    async with running(ends):
        await book_logs(range(149, 199), RATE, now)
        await expect_every_second_after_a_stop(server, ends[1])
        lost = (await standings()).count("outage")
    print(f"two stops cost {lost} promises")
    assert 5 <= lost <= 7  # Each recovery may miss one more second.
    stop(server)


run_checks(
    a_stop_is_one_outage_when_the_timetable_takes_long_to_read,
    a_stop_is_one_outage_when_promises_take_long_to_fit_and_each_second_costs_one,
)
