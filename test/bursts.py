#!/usr/bin/env python3
"""Checks that the time that the relay spends on some ends' requests isn't taken from the others.

Work takes no time in the simulated tests, so only the built program shows this.
"""
import asyncio
import time

from crowds import all_at_once, beside, crowded_relay, dial_in_again_with_little_time, hang_up
from crowds import promise_and_hang_up, ready_to_ask, requests_that_are_too_large, take_up
from ends import EARLY, MIDWAY, SCANNERS, End, answer_to, booking, run_checks, stamp, start, stop
from ends import wait_until


async def a_burst_of_requests_costs_nobody_a_promise():
    """It tries each kind of request that makes the relay plan."""
    server, away = await crowded_relay("burst")
    too_large = await requests_that_are_too_large()
    assert await beside(too_large, "beside-refusals") == {"REFUSED"}
    hang_up(too_large)

    resumed = [await ready_to_ask(*transfer, has=1) for transfer in away]
    assert await beside(resumed, "beside-resumptions") == {"PROMISED"}
    hang_up(resumed)

    cancels = [(await End().dial("ann"), f"CANCEL ann {it[0]} {it[1]}") for it in away]
    assert await beside(cancels, "beside-cancels") == {"CANCELED"}
    hang_up(cancels)

    renewed = [await ready_to_ask(*terms, deadline + 1) for *terms, deadline in away]
    assert await beside(renewed, "beside-acceptances") == {"PROMISED"}
    hang_up(renewed)

    now = int(time.time())
    lines = [booking(it, "booked", 10**12, now + 10**5, now + 10**6) for it in SCANNERS[1:61]]
    bookings = [(await End().dial("ann"), line) for line in lines]
    assert await beside(bookings, "beside-bookings") == {"REFUSED"}
    stop(server)


async def a_promised_pair_that_dials_in_again_doesnt_wait_behind_new_requests():
    server, _ = await crowded_relay("redial")
    burst = await requests_that_are_too_large()
    transfer = await promise_and_hang_up("urgent", slack=2)
    last_chance = transfer[-1] - 3  # It has to be back in this second, for a grant in the next.

    async def come_back():
        await wait_until(last_chance + EARLY)
        await take_up(transfer)

    await asyncio.gather(all_at_once(burst), come_back())
    stop(server)


async def ends_that_take_up_a_booking_dont_wait_behind_other_requests():
    server, away = await crowded_relay("take-up")
    burst = [await ready_to_ask(*transfer, has=1) for transfer in away]
    begins = int(time.time()) + 3
    promised = await answer_to(booking("scanner0", "urgent", 1_000_000, begins, begins + 2))
    assert promised[0] == "PROMISED", promised

    await wait_until(begins - 1 + MIDWAY)
    for end, line in burst:
        end.writer.write(f"{line}\n".encode())
    await asyncio.sleep(0.05)  # so that the burst is ahead of them
    await take_up(("scanner0", "urgent", 1_000_000, begins + 2))
    stop(server)


async def repeat(end, line, reads):
    """Sends the line over and over, without waiting for its answers."""
    end.writer.write(f"{line}\n".encode() * 1000)
    try:
        while reads:
            assert await end.reader.read(1 << 20)
        await asyncio.Future()
    finally:
        end.writer.transport.abort()


async def callers_that_repeat_a_request_or_dont_read_hold_up_no_transfer():
    server = start("repeats", ["capacity 1000000"])
    later = int(time.time()) + 1000
    booked = [booking(SCANNERS[1 + n // 50], f"{n:0128}", 1, later, later + 9) for n in range(190)]
    for line in booked:
        assert (await answer_to(line, line.split()[2]))[0] == "PROMISED"
    waiting = []
    for n in range(2000):
        end = await End().dial(SCANNERS[100 + n // 500], f"SEND ann {n:0128} 1 {stamp(later)}")
        assert await end.line() == ["WAITING"]
        waiting.append(end)

    # They all sign in first, since the listener is slow to admit a crowd while the relay is busy.
    callers = [repeat(await End().dial("ann"), "LIST", reads=n % 2 == 0) for n in range(480)]
    callers += [repeat(await End().dial(it.split()[2]), it, reads=True) for it in booked * 9]
    flood = asyncio.gather(*callers)
    await asyncio.sleep(2)  # so that the flood is under way
    await beside([], "beside-repeats")

    # A pair that dials in again has no time to wait behind them either.
    await dial_in_again_with_little_time("urgent", slack=0)

    assert not flood.done()
    flood.cancel()
    await asyncio.gather(flood, return_exceptions=True)
    stop(server)


run_checks(
    a_burst_of_requests_costs_nobody_a_promise,
    a_promised_pair_that_dials_in_again_doesnt_wait_behind_new_requests,
    ends_that_take_up_a_booking_dont_wait_behind_other_requests,
    callers_that_repeat_a_request_or_dont_read_hold_up_no_transfer,
    seconds_for_each=200,
)
