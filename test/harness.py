"""Starts the built server for the scripts in this folder, talks to it and crashes its module."""
import contextlib
import os
import resource
import signal
import socket
import subprocess
import threading
import time

resource.setrlimit(resource.RLIMIT_CORE, (0, 0))  # A crashed module leaves no core file.

# A book so long that a script can catch the module while it's loading.
SLOW_RATES = "minimum_meal 30\nclass grip: 750\n"
SLOW_RATES += "".join(f"class c{n}: {n}\n" for n in range(20000))


@contextlib.contextmanager
def server(rates, log=None):
    """Yields the server's process, with its `port`. Its rate book is rates.txt."""
    with open("rates.txt", "w") as file:
        file.write(rates)
    command = [os.environ["PROGRAM"], "rates.txt", "--listen", "127.0.0.1:0"]
    process = subprocess.Popen(command, stdout=subprocess.PIPE, stderr=log, text=True)
    try:
        process.port = int(process.stdout.readline().rsplit(":", 1)[1])
        yield process
        assert process.poll() is None, "the server has ended"
    finally:
        process.terminate()
        process.wait()


def connect(process):
    return socket.create_connection(("127.0.0.1", process.port), timeout=60)


def exchange(connection, text):
    """Sends the text and ends the input, and returns all that the server sends back."""

    def send():
        connection.sendall(text.encode())
        connection.shutdown(socket.SHUT_WR)

    with connection, connection.makefile("rb") as answers:
        sender = threading.Thread(target=send)
        sender.start()
        received = answers.read().decode()
        sender.join()
        return received


def module_processes(process):
    """The server's child only starts the module, which runs as that child's child."""
    listing = subprocess.check_output(["ps", "-A", "-o", "pid=,ppid=,stat="], text=True)
    rows = [line.split() for line in listing.splitlines()]
    parents = {int(pid): int(parent) for pid, parent, state in rows if state[0] != "Z"}
    return [pid for pid, parent in parents.items() if parents.get(parent) == process.pid]


def wait_until(condition):
    deadline = time.monotonic() + 20
    while not condition():
        assert time.monotonic() < deadline, "gave up waiting"
        time.sleep(0.01)


def wait_for_module(process):
    wait_until(lambda: module_processes(process))
    [pid] = module_processes(process)
    return pid


def crash_module(process):
    pid = wait_for_module(process)
    os.kill(pid, signal.SIGSEGV)
    wait_until(lambda: pid not in module_processes(process))
