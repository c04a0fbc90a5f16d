#!/usr/bin/env python3
"""Checks that the built relay gets going again after an outage, however much it has to plan.

Work takes no time in the simulated tests, so only the built program shows this.
"""
import asyncio
import contextlib
import signal
import time

from ends import ENGINEERS, SCANNERS, End, answer_to, booking, finish, move, put_timetable, request
from ends import run_checks, stamp, start, stop

RATE = 50_000
FREE = SCANNERS[255]  # It has no sessions.


def session(scanner, begins, length):
    return f"session {scanner} {stamp(begins)} {stamp(begins + length)}"


def rarely_free_scanners(now):
    begins = [now + 1000 + n // 255 * 25_000 + n % 255 * 97 for n in range(9945)]
    sessions = [session(SCANNERS[n % 255], it, 24_000) for n, it in enumerate(begins)]
    return [f"capacity {RATE}", *sessions]


async def book(numbers, size, now):
    times = f"{stamp(now + 26_000)} {stamp(now + 970_000)}"
    for n in numbers:
        engineer = ENGINEERS[n % 4]
        answer = await answer_to(f"BOOK {engineer} {SCANNERS[n]} log {size} {times}", engineer)
        assert answer[0] == "PROMISED", answer


async def standings():
    """Returns the last word of each line of the engineers' listings."""
    words = []
    for engineer in ENGINEERS:
        end = await End().dial(engineer, "LIST")
        while (line := await end.line()) != ["END"]:
            words.append(line[-1])
        end.writer.close()
    return words


async def an_edit_of_a_large_timetable_stops_a_transfer_only_for_a_while():
    now = int(time.time())
    timetable = rarely_free_scanners(now)
    server = start("edit", timetable)
    await book(range(199), 190_000_000, now)

    await asyncio.sleep(1.1 - time.time() % 1)
    began = int(time.time())
    answer, ends = await request(FREE, "patch", 500_000, began + 100)
    assert answer[0] == "PROMISED", answer
    done = asyncio.ensure_future(finish(ends))
    await asyncio.sleep(began + 3 - time.time())
    put_timetable(timetable + [session(FREE, now + 500_000, 3600)])
    await asyncio.wait_for(done, 30)

    times = [when for when, _ in ends[1].arrivals]
    longest = max(later - earlier for earlier, later in zip(times, times[1:]))
    print(f"the edit stopped the transfer for {longest:.1f} s")
    assert longest <= 10
    assert await standings() == ["promised"] * 199
    stop(server)


@contextlib.asynccontextmanager
async def running(ends):
    task = asyncio.ensure_future(finish(ends))
    yield
    assert not task.done()
    task.cancel()
    await asyncio.gather(task, return_exceptions=True)


async def expect_every_second_after_a_stop(server, receiver):
    """Stops the relay twice. From two seconds after each, its transfer has to move in every one."""
    for missed in [1, 4]:
        await asyncio.sleep(1.5 - time.time() % 1)
        server.send_signal(signal.SIGSTOP)
        await asyncio.sleep(missed + 1.2)
        server.send_signal(signal.SIGCONT)
        woke = int(time.time())
        await asyncio.sleep(6)
        seconds = {int(when) - woke for when, _ in receiver.arrivals}
        assert seconds >= {2, 3, 4, 5}, f"after missing {missed} s, it moved in {sorted(seconds)}"


async def a_stop_is_one_outage_when_the_timetable_takes_long_to_read():
    now = int(time.time())
    sessions = [session(SCANNERS[n % 255], now + 1000 + n * 10, 100_005) for n in range(10_000)]
    server = start("overlaps", [f"capacity {RATE}", *sessions])
    _, ends = await request(FREE, "bulk", 10**9, now + 10**6)
    async with running(ends):
        await expect_every_second_after_a_stop(server, ends[1])
    stop(server)


async def a_stop_is_one_outage_when_promises_take_long_to_fit_and_each_second_costs_one():
    now = int(time.time())
    server = start("full", rarely_free_scanners(now))
    await book(range(149), 190_000_000, now)

    # This takes every second that's left, but for one for each of fifty newer bookings.
    await asyncio.sleep(1.1 - time.time() % 1)
    supply = (now + 970_000 - int(time.time()) - 2) * RATE
    answer, ends = await request(FREE, "bulk", supply - 149 * 190_000_000 - 50 * RATE, now + 970_000)
    assert answer[0] == "PROMISED", answer
    async with running(ends):
        await book(range(149, 199), RATE, now)
        await expect_every_second_after_a_stop(server, ends[1])
        lost = (await standings()).count("outage")
    print(f"two stops cost {lost} promises")
    assert 5 <= lost <= 7  # Each recovery may miss one more second.
    stop(server)


async def requests_that_waited_through_a_stop_are_judged_by_the_clock():
    server = start("judged", [f"capacity {RATE}"])
    ann, bo, receiver = [await End().dial(party) for party in ["ann", "bo", "scanner2"]]
    await asyncio.sleep(1.05 - time.time() % 1)
    now = int(time.time())
    patch = booking("scanner0", "patch", 50_000, now + 100, now + 111)
    assert await answer_to(patch) == ["PROMISED", stamp(now + 111)]
    sender = await End().dial("bo", f"SEND scanner2 log 100000 {stamp(now + 8)}")
    assert await sender.line() == ["WAITING"]

    await asyncio.sleep(now + 0.5 - time.time())
    server.send_signal(signal.SIGSTOP)
    await asyncio.sleep(now + 5.2 - time.time())
    ann.writer.write(f"{move('scanner0', 'patch', now + 1, now + 3)}\nLIST\n".encode())
    bo.writer.write(f"BOOK bo scanner1 log 1000 {stamp(now)} {stamp(now + 4)}\n".encode())
    receiver.writer.write(f"RECEIVE bo log 100000 {stamp(now + 8)} 0\n".encode())
    await asyncio.sleep(0.1)
    server.send_signal(signal.SIGCONT)

    for end, earliest in [(ann, 8), (bo, 8), (sender, 9), (receiver, 9)]:
        answer = await end.line()
        assert answer == ["REFUSED", stamp(now + earliest)], answer
    assert await ann.line() == ["TRANSFER", *patch.split()[1:], "0", "none", "promised"]
    stop(server)


run_checks(
    an_edit_of_a_large_timetable_stops_a_transfer_only_for_a_while,
    a_stop_is_one_outage_when_the_timetable_takes_long_to_read,
    a_stop_is_one_outage_when_promises_take_long_to_fit_and_each_second_costs_one,
    requests_that_waited_through_a_stop_are_judged_by_the_clock,
)
