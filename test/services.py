"""Runs the built program against one local server that stands in for both services."""
import datetime
import http.server
import json
import os
import subprocess
import tempfile
import threading
import urllib.parse


def hour(number):
    moment = datetime.datetime(2026, 12, 1) + datetime.timedelta(hours=number)
    return moment.isoformat() + "Z"


def period(start=0, end=None, **facts):
    return {"start": hour(start), "end": None if end is None else hour(end), **facts}


def charge(id, resource, cents, start=0, end=744, description=""):
    return {"id": id, "resource": resource, "description": description,
            "start": hour(start), "end": hour(end), "amount": cents / 100}


def run(program, charges, histories, out, page_size, policy=None):
    """Returns what the program printed."""
    total = sum(round(line["amount"] * 100) for line in charges) / 100

    class Services(http.server.BaseHTTPRequestHandler):
        def do_GET(self):
            url = urllib.parse.urlparse(self.path)
            if url.path == "/bills/2026-12":
                return self.reply({"revision": "r1", "currency": "USD", "total": total})
            first = int(urllib.parse.parse_qs(url.query).get("cursor", ["0"])[0])
            end = first + page_size
            self.reply({"revision": "r1", "charges": charges[first:end],
                        "next": str(end) if end < len(charges) else None})

        def do_POST(self):
            ids = json.loads(self.rfile.read(int(self.headers["Content-Length"])))["ids"]
            if len(ids) > 100:
                return self.send_error(413)
            self.reply({"resources": [{"id": id, "history": histories[id]}
                                      for id in ids if id in histories]})

        def reply(self, value):
            body = json.dumps(value).encode()
            self.send_response(200)
            self.send_header("Content-Length", str(len(body)))
            self.end_headers()
            self.wfile.write(body)

        def log_message(self, *_):
            pass

    with (http.server.ThreadingHTTPServer(("127.0.0.1", 0), Services) as server,
          tempfile.NamedTemporaryFile("w", dir=".") as policy_file):
        command = [program, "2026-12", "--out", out]
        if policy is not None:
            print(json.dumps(policy), file=policy_file, flush=True)
            command += ["--policy", policy_file.name]
        threading.Thread(target=server.serve_forever, daemon=True).start()
        url = f"http://127.0.0.1:{server.server_port}"
        settings = {"BILLING_URL": url, "BILLING_TOKEN": "placeholder",
                    "INVENTORY_URL": url, "INVENTORY_TOKEN": "placeholder"}
        return subprocess.run(command, env={**os.environ, **settings},
                              check=True, stdout=subprocess.PIPE, text=True).stdout
