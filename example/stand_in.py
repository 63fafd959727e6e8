"""A stand-in for both servers, for trying barn out. It keeps everything in memory.

The herd register is at /register and the chore server at /chores. Any token will do.
"""
import http.server
import json
import sys
import threading

entries = {}  # each cow's list of entries
chores = {}  # each cow's chores, by id
lock = threading.Lock()


def respond(route, headers, body):
    match route:
        case ["GET", "register", "cows"]:
            return 200, list(entries)
        case ["GET", "register", "cows", cow, "entries"]:
            return 200, entries.get(cow, [])
        case ["PUT", "register", "cows", cow, "entries", number]:
            if int(number) != len(entries.get(cow, [])) + 1:
                return 412, {}
            entries.setdefault(cow, []).append(json.loads(body))
            return 201, {}
        case ["GET", "chores", "cows"]:
            return 200, list(chores)
        case ["GET", "chores", "cows", cow, "chores"]:
            return 200, list(chores.get(cow, {}).values())
        case ["PUT", "chores", "cows", cow, "chores", chore_id]:
            version = chores.get(cow, {}).get(chore_id, {}).get("version", 0)
            if headers["If-Match"] != (f'"{version}"' if version else None):
                return 412, {}
            chore = {**json.loads(body), "id": chore_id, "version": version + 1}
            chores.setdefault(cow, {})[chore_id] = chore
            return 200, {}
    return 404, {}


class Handler(http.server.BaseHTTPRequestHandler):
    protocol_version = "HTTP/1.1"
    disable_nagle_algorithm = True

    def do_GET(self):
        body = self.rfile.read(int(self.headers.get("Content-Length", 0)))
        with lock:
            status, value = respond([self.command, *self.path.split("/")[1:]], self.headers, body)
            reply = json.dumps(value).encode()
        self.send_response(status)
        self.send_header("Content-Length", str(len(reply)))
        self.end_headers()
        self.wfile.write(reply)

    do_PUT = do_GET

    def log_message(self, *_):
        pass


class Server(http.server.ThreadingHTTPServer):
    request_queue_size = 64

    def __init__(self, port):
        super().__init__(("127.0.0.1", port), Handler)


if __name__ == "__main__":
    Server(int(sys.argv[1])).serve_forever()
