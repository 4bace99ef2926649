"""What the example gateway's tests share. This isn't a script of its own."""
import contextlib
import json
import os
import socket
import subprocess
import tempfile

EXAMPLE = os.path.join(os.path.dirname(__file__), "..", "examples", "gateway.py")
SECOND = 1_000_000
HOUR = 3600 * SECOND


def udp_socket():
    return socket.socket(socket.AF_INET, socket.SOCK_DGRAM)


class Server:
    def __init__(self, port):
        self.address = ("127.0.0.1", port)

    def exchange(self, datagram):
        """Returns the reply. A lost datagram is sent again."""
        with udp_socket() as client:
            client.settimeout(1)
            client.connect(self.address)
            for _ in range(10):
                client.send(datagram)
                with contextlib.suppress(socket.timeout):
                    return client.recv(65_536)
        raise AssertionError(f"no reply to {datagram.strip()}")

    def ask(self, request):
        """Returns the reply's words after its ID."""
        return self.exchange(f"test {request}".ljust(1200).encode()).decode().split()[1:]

    def names(self):
        """Returns each kept name's TIME, the oldest first."""
        return times_in(self.ask("names"))


def times_in(kept):
    return {name: int(time) for name, time in (entry.split("=") for entry in kept[1:])}


@contextlib.contextmanager
def fresh_server(faults=(), **limits):
    """Runs the built server with one clock, which is right apart from `faults`."""
    clock = {"name": "only", "error_us": 100, "faults": faults}
    with tempfile.NamedTemporaryFile("w", dir=".", suffix=".json") as config:
        json.dump({"max_faulty": 0, "max_drift_ppm": 200, "clocks": [clock], **limits}, config)
        config.flush()
        command = [os.environ["PROGRAM"], "--listen", "127.0.0.1:0", "--config", config.name]
        with subprocess.Popen(command, stdout=subprocess.PIPE, text=True) as process:
            try:
                yield Server(int(process.stdout.readline().split(":")[-1]))
            finally:
                process.kill()


def printed_stamps(stdout):
    """Checks the form of the example's five lines, and returns the three ranges in them."""
    labels, answers = zip(*(line.split(": ") for line in stdout.splitlines()))
    assert labels == ("order 1", "order 2", "order 3", "order 1 against 2", "order 1 against 3")
    assert all(answer in ("before", "overlap") for answer in answers[3:]), answers[3:]
    return [tuple(map(int, stamp.split(".."))) for stamp in answers[:3]]
