"""A stand-in for the phone gateway, on this machine only. It phones nobody."""
import json
import threading
import time
from http.server import BaseHTTPRequestHandler, ThreadingHTTPServer
from urllib.parse import parse_qs, urlparse


class Gateway(ThreadingHTTPServer):
    """`script(phone)` lists what that person says to a call, as (seconds later, reply)."""

    request_queue_size = 128

    def __init__(self, script):
        super().__init__(("127.0.0.1", 0), Handler)
        self.script = script
        self.lock = threading.Lock()
        self.messages = {}  # by idempotency key
        self.upcoming = []
        self.replies = []
        self.url = f"http://127.0.0.1:{self.server_port}"
        threading.Thread(target=self.serve_forever, daemon=True).start()

    def take_message(self, key, message):
        with self.lock:
            if key in self.messages:
                return
            self.messages[key] = message
            if message["kind"] == "call":
                for delay, reply in self.script(message["to"]):
                    self.upcoming.append((time.monotonic() + delay, message["to"], reply))

    def replies_after(self, number):
        with self.lock:
            now = time.monotonic()
            for at, phone, reply in sorted(said for said in self.upcoming if said[0] <= now):
                self.replies.append({"number": len(self.replies) + 1, "from": phone, "reply": reply})
            self.upcoming = [said for said in self.upcoming if said[0] > now]
            return self.replies[number:]

    def orders(self):
        with self.lock:
            return [message for message in self.messages.values() if message["kind"] != "call"]


class Handler(BaseHTTPRequestHandler):
    def do_POST(self):
        message = json.loads(self.rfile.read(int(self.headers["content-length"])))
        self.server.take_message(self.headers["idempotency-key"], message)
        self.respond(202, {})

    def do_GET(self):
        after = int(parse_qs(urlparse(self.path).query)["after"][0])
        self.respond(200, {"replies": self.server.replies_after(after)})

    def respond(self, status, value):
        body = json.dumps(value).encode()
        self.send_response(status)
        self.send_header("content-length", str(len(body)))
        self.send_header("connection", "close")
        self.end_headers()
        self.wfile.write(body)

    def log_message(self, *_):
        pass
