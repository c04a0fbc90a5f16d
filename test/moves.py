#!/usr/bin/env python3
"""Checks that moves hold up nobody else, however many there are, and wait only for each other."""
import asyncio
import contextlib
import time

from crowds import beside, crowded_relay, dial_in_again_with_little_time
from crowds import requests_that_are_too_large
from ends import End, answer_to, booking, move, run_checks, stamp, start, stop


@contextlib.asynccontextmanager
async def flood_of_moves(name, *times):
    """Has 400 connections go through these starts and deadlines, over and over.

    They all sign in first, since the listener is slow to admit a crowd while the relay is planning.
    """
    lines = "".join(move("scanner255", name, *it) + "\n" for it in times)
    movers = [await End().dial("scanner255") for _ in range(400)]
    for end in movers:
        end.writer.write(lines.encode() * 1000)
    yield
    for end in movers[:10]:
        assert (await end.line())[0] in ("PROMISED", "REFUSED")
    for end in movers:
        end.writer.transport.abort()


async def moves_that_take_long_to_plan_have_their_own_line():
    server, _ = await crowded_relay("planned")
    later = int(time.time()) + 10**5
    promised = ["PROMISED", stamp(later + 10**6)]
    assert await answer_to(booking("scanner255", "big", 10**10, later, later + 10**6)) == promised

    burst = await requests_that_are_too_large()
    for end, line in burst:
        end.writer.write(f"{line}\n".encode())
    await burst[0][0].line()
    rest = asyncio.gather(*(end.line() for end, _ in burst[1:]))
    assert await answer_to(move("scanner255", "big", later + 1, later + 10**6)) == promised
    assert not rest.done(), "the move waited behind new requests"
    await rest

    refused, fitting = (later, later + 1), [(later + n, later + 10**6) for n in range(2)]
    async with flood_of_moves("big", refused, *fitting):
        await beside([], "beside-moves")
        await dial_in_again_with_little_time("urgent", slack=1)
    stop(server)


async def moves_that_take_long_to_save_hold_up_no_transfer():
    server = start("saved", ["capacity 1000000"])
    later = int(time.time()) + 1000
    arrivals = [booking("scanner1", f"{n:0128}", 0, later, later) for n in range(1000)]
    for at in range(0, 1000, 50):
        assert await asyncio.gather(*map(answer_to, arrivals[at : at + 50])) == [["DONE"]] * 50
    assert (await answer_to(booking("scanner255", "small", 1, later, later + 9)))[0] == "PROMISED"

    async with flood_of_moves("small", *[(later + n, later + 9) for n in range(7)]):
        await beside([], "beside-saves")
        await dial_in_again_with_little_time("urgent", slack=1)
    stop(server)


run_checks(
    moves_that_take_long_to_plan_have_their_own_line,
    moves_that_take_long_to_save_hold_up_no_transfer,
)
