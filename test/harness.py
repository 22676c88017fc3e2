"""What the scripts need to run the built broker and to talk to it."""
import multiprocessing
import os
import resource
import socket
import subprocess
import time
from concurrent.futures import ThreadPoolExecutor
from contextlib import contextmanager

PORT = int(os.environ["PORT"])
TOKEN = "0123456789abcdef"
LARGEST_MESSAGE = b"x" * 65536


class Broker:
    def __init__(self, data, *options, default_cap=1_000_000, port=PORT, **settings):
        self.command = [os.environ["PROGRAM"], "--listen", f"127.0.0.1:{port}", "--data", data,
                        "--default-cap", str(default_cap), *options]
        self.environment = {**os.environ, "OPERATORS": f"olga:{TOKEN}", **settings}

    def start(self):
        self.process = subprocess.Popen(self.command, env=self.environment, stdout=subprocess.PIPE)
        assert self.process.stdout.readline().startswith(b"listening on")

    def kill(self):
        self.process.kill()
        self.process.wait()

    def stop(self):
        self.process.terminate()
        assert self.process.wait(60) == 0

    def most_memory(self):
        """Returns the most bytes that the process has had."""
        with open(f"/proc/{self.process.pid}/status") as lines:
            return next(int(line.split()[1]) << 10 for line in lines if line.startswith("VmHWM"))

    def __enter__(self):
        self.start()
        return self

    def __exit__(self, *_):
        self.kill()


class Client:
    def __init__(self):
        self.socket = socket.create_connection(("127.0.0.1", PORT), timeout=60)
        self.input = self.socket.makefile("rb")

    def line(self):
        """Returns the next line that isn't a heartbeat."""
        while (line := self.input.readline()) == b"PING\n":
            pass
        return line.removesuffix(b"\n")

    def ask(self, request):
        self.socket.sendall(request + b"\n")
        return self.line()

    def ask_all(self, requests):
        """Sends the requests without waiting for each reply, and returns the replies."""
        with ThreadPoolExecutor(1) as pool:
            pool.submit(self.socket.sendall, b"".join(request + b"\n" for request in requests))
            return [self.line() for _ in requests]

    def publish(self, topic, message, count):
        return self.ask_all([b"PUB %s %s" % (topic, message)] * count)


def subscriber(topic, name, cursor=0):
    client = Client()
    assert client.ask(b"SUB %s %s" % (topic, name)) == b"OK %d" % cursor
    return client


def operator():
    client = Client()
    assert client.ask(f"AUTH {TOKEN}".encode()) == b"OK"
    return client


def named(name, serial=0):
    client = Client()
    assert client.ask(b"AS " + name) == b"OK %d" % serial
    return client


def sends(topic, count):
    return b"".join(b"SEND %d %s m\n" % (serial, topic) for serial in range(1, count + 1))


def confirmations(first, last):
    return [b"OK %d" % number for number in range(first, last + 1)]


def status(topic):
    olga = operator()
    first = olga.ask(b"STATUS " + topic)
    return [first] + [olga.line() for _ in range(int(first.split()[3]))]


def becomes_true(seconds, condition):
    deadline = time.monotonic() + seconds
    while not condition():
        if time.monotonic() > deadline:
            return False
        time.sleep(0.02)
    return True


class Worker:
    """The subscriber ann, who reads a line at a time, and doesn't wait for her replies."""

    def __init__(self, topic, client=None):
        self.client = client or Client()
        assert self.client.ask(b"SUB %s ann" % topic) == b"OK 0"
        self.done = 0

    def take_message(self):
        while (line := self.client.line()).startswith(b"OK "):
            pass
        self.done += 1
        assert line.startswith(b"MSG %d " % self.done), line[:40]

    def work(self, requests=b""):
        """Takes the next message, sends the requests, and acknowledges it."""
        self.take_message()
        self.client.socket.sendall(requests + b"ACK %d\n" % self.done)

    def work_with_pauses(self, last, requests=b""):
        while self.done < last:
            self.work(requests)
            if self.done % 200 == 0:
                time.sleep(0.02)


def keep_for_ann(count, message):
    assert operator().ask(b"CAP t ann %d" % count) == b"OK 0"
    assert Client().publish(b"t", message, count)[-1] == b"OK %d" % count


@contextmanager
def in_another_process(work):
    """A thread would also wait for the interpreter, which the busy clients keep in use."""
    process = multiprocessing.get_context("fork").Process(target=work)
    process.start()
    try:
        yield
        process.join()
    finally:
        process.kill()
    assert process.exitcode == 0


@contextmanager
def a_quiet_publisher_is_served(topic=b"quiet"):
    """Publishes every 20 ms meanwhile, and expects each reply within half a second."""
    client = Client()
    is_done = multiprocessing.get_context("fork").Event()

    def publish():
        while True:
            began = time.monotonic()
            assert client.ask(b"PUB %s x" % topic).startswith(b"OK ")
            waited = time.monotonic() - began
            assert waited < 0.5, f"a quiet publisher waited {waited:.1f} s"
            if is_done.wait(0.02):
                return

    with in_another_process(publish):
        yield
        is_done.set()


def run(checks):
    _, most_files = resource.getrlimit(resource.RLIMIT_NOFILE)
    resource.setrlimit(resource.RLIMIT_NOFILE, (min(most_files, 4096), most_files))
    for check in checks:
        began = time.monotonic()
        check()
        print(f"{check.__name__}: {time.monotonic() - began:.1f} s", flush=True)
