"""Keeps the built relay busy, for the scripts that check who is held up by that."""
import asyncio
import time

from ends import EARLY, ENGINEERS, LATE, SCANNERS, End, answer_to, booking, finish, next_second
from ends import request, session, stamp, start

RATE = 50_000
FREE = SCANNERS[255]  # It has no sessions among the rarely free scanners.


def staggered_sessions(scanners, count, first, length):
    """Each scanner has one every 25,000 s, and no two begin together, so each splits the plan."""
    rounds = (divmod(n, len(scanners)) for n in range(count))
    return [session(scanners[at], first + turn * 25_000 + at * 97, length) for turn, at in rounds]


def rarely_free_scanners(now):
    sessions = staggered_sessions(SCANNERS[:255], 9945, now + 1000, length=24_000)
    return [f"capacity {RATE}", *sessions]


async def crowded_relay(data):
    """Returns a relay with as much to plan as it can have, and its transfers that are away."""
    now = int(time.time())
    sessions = staggered_sessions(SCANNERS, 10_000, now + 600, length=22_000)
    server = start(data, ["capacity 1000000", *sessions])

    away = [(SCANNERS[n], f"big{n}", 3 * 10**9, now + 10**6 - n * 1000) for n in range(1, 191)]
    for transfer in away:
        answer, ends = await request(*transfer)
        assert answer[0] == "PROMISED", answer
        for end in ends:
            end.writer.close()
    return server, away


async def ready_to_ask(scanner, name, size, deadline, has=0):
    """Has a sender wait. Returns its receiver, and the request that would make the relay plan."""
    sender = await End().dial("ann", f"SEND {scanner} {name} {size} {stamp(deadline)}")
    assert await sender.line() == ["WAITING"]
    receiver = await End().dial(scanner)
    receiver.partners.append(sender)
    return receiver, f"RECEIVE ann {name} {size} {stamp(deadline)} {has}"


async def requests_that_are_too_large():
    deadline = int(time.time()) + 10**6
    return [await ready_to_ask(scanner, "new", 10**12, deadline) for scanner in SCANNERS[1:61]]


def hang_up(burst):
    for end, _ in burst:
        for it in [end, *end.partners]:
            it.writer.close()


async def all_at_once(burst):
    """Has each end send its line just before a second begins. Returns the answers' first words."""
    await next_second(LATE)
    for end, line in burst:
        end.writer.write(f"{line}\n".encode())
    return {(await end.line())[0] for end, _ in burst}


async def beside(burst, name):
    """Runs a transfer with no time to spare through a burst, and returns the burst's answers."""
    now = await next_second(EARLY)
    answer, ends = await request("scanner0", name, 3_000_000, now + 5)
    assert answer[0] == "PROMISED", answer
    answers, _ = await asyncio.gather(all_at_once(burst), finish(ends))

    # A real link needs most of a grant's two seconds, so the relay mustn't use them up.
    delay = max(when % 1 for when, _ in ends[1].arrivals)
    assert delay < 0.5, f"{name} was held up for {delay:.2f} s"
    return answers


async def promise_and_hang_up(name, slack):
    """Opens one second's bytes, with `slack` seconds to spare. Returns the transfer's terms."""
    now = await next_second(EARLY)
    transfer = ("scanner0", name, 1_000_000, now + 3 + slack)
    answer, ends = await request(*transfer)
    assert answer == ["PROMISED", stamp(transfer[-1])], answer
    for end in ends:
        end.writer.close()
    return transfer


async def take_up(transfer):
    """Dials in for a transfer that has been promised, which has to finish under that promise."""
    answer, ends = await request(*transfer)
    assert answer == ["PROMISED", stamp(transfer[-1])], answer
    await finish(ends)


async def dial_in_again_with_little_time(name, slack):
    transfer = await promise_and_hang_up(name, slack)
    await asyncio.sleep(0.1)  # so that the relay has seen the ends leave
    await take_up(transfer)


async def book_logs(numbers, size, now):
    """The engineers take turns, since each can book only 50."""
    for n in numbers:
        engineer = ENGINEERS[n % 4]
        line = booking(SCANNERS[n], "log", size, now + 26_000, now + 970_000, engineer)
        answer = await answer_to(line, engineer)
        assert answer[0] == "PROMISED", answer


async def standings():
    """Returns the last word of each line of the engineers' listings."""
    words = []
    for engineer in ENGINEERS:
        end = await End().dial(engineer, "LIST")
        while (line := await end.line()) != ["END"]:
            words.append(line[-1])
        end.writer.close()
    return words
