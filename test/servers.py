"""Stand-ins for the feed and the rating server, with made-up readings.

Run by itself, it serves README.md's example on the port that's given, for ten minutes.
"""
import datetime
import http.server
import json
import math
import sys
import threading
import time
import urllib.parse

START = datetime.datetime.fromisoformat("2000-01-01T00:00:00-04:00")
READINGS_A_DAY = 96
PAGE_SIZE = 5000


class Network:
    """Stations that each send a level every 15 minutes. Corrections follow them in the feed."""

    def __init__(self, station_count, day_count):
        self.stations = [f"station-{number + 1}" for number in range(station_count)]
        self.reading_count = station_count * day_count * READINGS_A_DAY
        self.corrections = []
        self.refusal_headers = None  # If it's set, 2 requests a second are allowed.
        self.answered_at = []
        self.lock = threading.Lock()
        points = [{"height": 10 + meters, "flow": 20000 + 700 * meters**2} for meters in range(16)]
        self.ratings = {
            station: {
                "zeros": [{"from": START.isoformat(), "elevation": 10}],
                "tables": [{"from": START.isoformat(), "points": points}],
            }
            for station in self.stations
        }

    def change(self, index):
        if index >= self.reading_count:
            return self.corrections[index - self.reading_count]
        step, station = divmod(index, len(self.stations))
        return {
            "type": "reading",
            "station": self.stations[station],
            "time": (START + datetime.timedelta(minutes=15 * step)).isoformat(),
            "source": "automatic",
            "level": round(7 + 6 * math.sin(station + step / READINGS_A_DAY / 58), 3),
        }

    def is_over_limit(self):
        if self.refusal_headers is None:
            return False
        with self.lock:
            now = time.monotonic()
            self.answered_at = [earlier for earlier in self.answered_at if now - earlier < 1]
            if len(self.answered_at) == 2:
                return True
            self.answered_at.append(now)
            return False

    def answer(self, path, query):
        if path == "/stations":
            return {"stations": list(self.ratings)}
        if path == "/rating":
            return self.ratings[query["station"]]
        after = int(query["after"])
        latest = self.reading_count + len(self.corrections)
        indexes = range(after, min(after + PAGE_SIZE, latest))
        changes = [{"sequence": index + 1, **self.change(index)} for index in indexes]
        return {"feed": "sample", "latest": latest, "changes": changes}


def serve(network, port):
    class Handler(http.server.BaseHTTPRequestHandler):
        def do_GET(self):
            if network.is_over_limit():
                self.send_response(429)
                for name, value in network.refusal_headers.items():
                    self.send_header(name, value)
                self.end_headers()
                return
            url = urllib.parse.urlsplit(self.path)
            body = json.dumps(network.answer(url.path, dict(urllib.parse.parse_qsl(url.query))))
            self.send_response(200)
            self.send_header("Content-Length", str(len(body)))
            self.end_headers()
            self.wfile.write(body.encode())

        # Adds a change to the feed. The real feed needn't allow this.
        def do_POST(self):
            body = self.rfile.read(int(self.headers["Content-Length"]))
            network.corrections.append(json.loads(body))
            self.send_response(204)
            self.end_headers()

        def log_message(self, *_):
            pass

    server = http.server.ThreadingHTTPServer(("127.0.0.1", port), Handler)
    threading.Thread(target=server.serve_forever, daemon=True).start()


def example():
    network = Network(station_count=0, day_count=0)
    points = [{"height": 10, "flow": 0}, {"height": 20, "flow": 1000}]
    network.ratings["obidos"] = {
        "zeros": [{"from": START.isoformat(), "elevation": 10}],
        "tables": [{"from": START.isoformat(), "points": points}],
    }
    for taken, source, level in [
        ("2026-03-01T12:00:00-04:00", "automatic", 5),
        ("2026-03-02T07:00:00-04:00", "manual", 5.5),
        ("2026-03-02T17:00:00-04:00", "manual", 6.5),
        ("2026-03-03T12:00:00-04:00", "automatic", 12),
    ]:
        reading = {"station": "obidos", "time": taken, "source": source, "level": level}
        network.corrections.append({"type": "reading", **reading})
    return network


if __name__ == "__main__":
    serve(example(), int(sys.argv[1]))
    time.sleep(600)
