"""What the scripts in this folder share. This isn't a script of its own."""
import contextlib
import json
import os
import socket
import subprocess
import sys
import tempfile
import time
import traceback

PORT = int(os.environ["PORT"])
SECOND = 1_000_000
HOUR = 3600 * SECOND


def passes(check, *arguments, detail=""):
    """Runs one check, and reports it by name if it fails."""
    try:
        check(*arguments)
        return True
    except Exception:
        print(f"{check.__name__} failed{detail}:\n{traceback.format_exc()}", file=sys.stderr)
        return False


def true_time():
    return time.time_ns() // 1000


def read_clock():
    """Reads the monotonic clock, which the example goes by too."""
    return time.monotonic_ns() // 1000


def udp_socket():
    return socket.socket(socket.AF_INET, socket.SOCK_DGRAM)


class Server:
    """Talks to a running server."""

    def __init__(self, port):
        self.port = port
        self.address = ("127.0.0.1", port)

    def exchange(self, datagram):
        """Returns the reply, once its ID and size are checked. A lost datagram is sent again."""
        with udp_socket() as client:
            client.settimeout(1)
            client.connect(self.address)
            for _ in range(10):
                client.send(datagram)
                with contextlib.suppress(socket.timeout):
                    reply = client.recv(65_536)
                    assert reply.split()[0] == datagram.split()[0], reply
                    assert len(reply) <= 3 * len(datagram), reply
                    return reply
        raise AssertionError(f"no reply to {datagram.strip()}")

    def ask(self, request, size=400):
        """Returns the reply's words after its ID, which is the longest that there can be."""
        return self.exchange(f"{'i' * 32} {request}".ljust(size).encode()).decode().split()[1:]

    def names(self):
        """Returns each kept name's TIME, the oldest first."""
        return times_in(self.ask("names", 1200))


def times_in(kept):
    assert kept[0] == "kept", kept
    return {name: int(last) for name, last in (entry.split("=") for entry in kept[1:])}


def server_command(port, *options):
    return [os.environ["PROGRAM"], "--listen", f"127.0.0.1:{port}", *options]


@contextlib.contextmanager
def config_file(config):
    with tempfile.NamedTemporaryFile("w", dir=".", suffix=".json") as file:
        json.dump(config, file)
        file.flush()
        yield file.name


@contextlib.contextmanager
def running_server(config, port=0):
    """Runs the built server. It has to say where it listens, and to exit with 0 on SIGTERM."""
    with config_file(config) as path:
        command = server_command(port, "--config", path)
        with subprocess.Popen(command, stdout=subprocess.PIPE, text=True) as process:
            try:
                line = process.stdout.readline()
                server = Server(port or int(line.split(":")[-1]))
                assert line == f"listening on 127.0.0.1:{server.port}\n", line
                yield server
                process.terminate()
                assert process.wait(timeout=10) == 0
            finally:
                process.kill()


def fresh_server(faults=(), **limits):
    """Runs the built server with one clock, which is right apart from `faults`."""
    clock = {"name": "only", "error_us": 100, "faults": faults}
    return running_server({"max_faulty": 0, "max_drift_ppm": 200, "clocks": [clock], **limits})
