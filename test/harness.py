"""Starts the built server for the scripts in this folder, and talks to it."""
import contextlib
import os
import socket
import subprocess
import threading


@contextlib.contextmanager
def server(rates):
    """Yields the server's process, with its `port`. Its rate book is rates.txt."""
    with open("rates.txt", "w") as file:
        file.write(rates)
    command = [os.environ["PROGRAM"], "rates.txt", "--listen", "127.0.0.1:0"]
    process = subprocess.Popen(command, stdout=subprocess.PIPE, text=True)
    try:
        process.port = int(process.stdout.readline().rsplit(":", 1)[1])
        yield process
        assert process.poll() is None, "the server has ended"
    finally:
        process.terminate()
        process.wait()


def connect(process):
    return socket.create_connection(("127.0.0.1", process.port), timeout=60)


def exchange(connection, text):
    """Sends the text and ends the input, and returns all that the server sends back."""

    def send():
        connection.sendall(text.encode())
        connection.shutdown(socket.SHUT_WR)

    with connection, connection.makefile("rb") as answers:
        sender = threading.Thread(target=send)
        sender.start()
        received = answers.read().decode()
        sender.join()
        return received
