#!/usr/bin/env python3
"""Plays one end of a transfer, and prints what the relay tells it.

usage: client.py HOST:PORT TOKEN FILE SEND PEER NAME SIZE DEADLINE
       client.py HOST:PORT TOKEN FILE RECEIVE PEER NAME SIZE DEADLINE

A sender reads FILE, and a receiver overwrites it. The exit code is 0 once the transfer is done.
"""
import socket
import sys
import time

ATTEMPTS = 20


def take_part(address, token, file, request):
    """Uses one connection. Returns the line that ends it, or None if it's cut."""
    if request[0] == "RECEIVE":
        request = [*request, str(file.tell())]  # how many bytes it has so far
    with socket.create_connection(address) as relay, relay.makefile("rb") as incoming:
        relay.sendall(f"HELLO {token}\n{' '.join(request)}\n".encode())
        while (line := incoming.readline().decode()).endswith("\n"):
            match line.split():
                case ["GO", offset, count]:
                    relay.sendfile(file, int(offset), int(count))
                case ["DATA", _, count]:
                    file.write(incoming.read(int(count)))
                    file.flush()
                    relay.sendall(f"GOT {file.tell()}\n".encode())
                case [word, *_]:
                    print(f"{request[0]}: {line}", end="", flush=True)
                    if word in ("DONE", "REFUSED", "ERR"):
                        return line.strip()


def main(address, token, path, *request):
    host, port = address.rsplit(":", 1)
    with open(path, "rb" if request[0] == "SEND" else "wb") as file:
        for _ in range(ATTEMPTS):
            try:
                last = take_part((host, int(port)), token, file, request)
            except ConnectionError:
                last = None
            if last not in (None, "ERR peer_left"):
                return 0 if last == "DONE" else 1
            time.sleep(0.5)
    return f"gave up after {ATTEMPTS} connections"


if __name__ == "__main__":
    sys.exit(main(*sys.argv[1:]) if len(sys.argv) == 9 else __doc__)
