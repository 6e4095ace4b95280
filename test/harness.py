"""What the scripts share. They run $PROGRAM on $PORT, with an empty database in $DATABASE_URL."""
import json, os, subprocess, time, urllib.error, urllib.request
from decimal import Decimal

PORT = int(os.environ["PORT"])
ADMIN = "the-admin-token-for-this-script"


def send(token, method, path, body=None, port=PORT):
    request = urllib.request.Request(
        f"http://127.0.0.1:{port}{path}", method=method,
        data=None if body is None else json.dumps(body).encode(),
        headers={"Authorization": f"Bearer {token}", "Content-Type": "application/json"})
    began = time.monotonic()
    try:
        reply = urllib.request.urlopen(request, timeout=120)
    except urllib.error.HTTPError as refusal:
        reply = refusal
    text = reply.read()
    print(f"{time.monotonic() - began:6.2f} s  {reply.status} {method} {path}  {len(text)} bytes")
    return reply.status, json.loads(text, parse_float=Decimal) if text else None


def must(token, method, path, body=None):
    status, reply = send(token, method, path, body)
    assert 200 <= status < 300, (method, path, status, reply)
    return reply


def wait_for(port):
    for _ in range(600):
        try:
            return urllib.request.urlopen(f"http://127.0.0.1:{port}/healthz", timeout=5)
        except OSError:
            time.sleep(0.1)
    raise SystemExit("the server didn't start")


def token_for(role):
    account = must(ADMIN, "POST", "/accounts", {"name": role, "role": role})
    return must(ADMIN, "POST", f"/accounts/{account['id']}/token")["token"]


def psql(statements):
    subprocess.run(["psql", os.environ["DATABASE_URL"], "-q", "-v", "ON_ERROR_STOP=1", "-c", statements], check=True)


def pass_regrouping(ann, cal, ship, change):
    added = must(ann, "POST", f"{ship}/regroupings", {"change": change, "reason": "Per the charter"})
    path = f"{ship}/regroupings/{added['id']}"
    must(cal, "POST", f"{path}/approve", {"fingerprint": must(cal, "GET", path)["review"]["fingerprint"]})


def with_servers(count, run):
    ports = range(PORT, PORT + count)
    servers = [
        subprocess.Popen([os.environ["PROGRAM"]], env={**os.environ, "ADMIN_TOKEN": ADMIN, "PORT": str(port)})
        for port in ports
    ]
    try:
        for port in ports:
            wait_for(port)
        run()
    finally:
        for server in servers:
            server.terminate()
            server.wait()
