"""Runs and calls the built server, for the scripts beside this file."""
import contextlib, json, os, pathlib, re, subprocess, time, urllib.error, urllib.request

PASSWORD = "a long test password"
ADMIN = {"ADMIN_NAME": "root", "ADMIN_PASSWORD": PASSWORD}
PORTS = [int(os.environ["PORT"]), int(os.environ["PORT"]) + 1]
opener = urllib.request.build_opener(urllib.request.ProxyHandler({}))


def blocks_in_readme(section, language):
    readme = (pathlib.Path(__file__).parent.parent / "README.md").read_text("utf-8")
    text = readme.split(f"\n## {section}\n")[1].split("\n## ")[0]
    return re.findall(rf"```{language}\n(.*?)```", text, re.DOTALL)


def call(status, method, path, token=None, body=None, copy=0, key=None):
    headers = {"content-type": "application/json"}
    if token:
        headers["authorization"] = f"Bearer {token}"
    if key:
        headers["idempotency-key"] = key
    data = None if body is None else json.dumps(body).encode()
    url = f"http://127.0.0.1:{PORTS[copy % 2]}{path}"
    try:
        reply = opener.open(urllib.request.Request(url, data, headers, method=method), timeout=60)
    except urllib.error.HTTPError as refusal:
        reply = refusal
    text = reply.read().decode("utf-8-sig")
    assert reply.status == status, (method, path, reply.status, text)
    return json.loads(text) if "json" in reply.headers.get("content-type", "") else text


def wait_until_up(copy):
    for _ in range(600):
        try:
            return call(200, "GET", "/healthz", copy=copy)
        except OSError:
            time.sleep(0.1)
    raise SystemExit("the server didn't start")


def log_in(name):
    return call(200, "POST", "/login", body={"name": name, "password": PASSWORD})["token"]


def hire(admin, name):
    code = call(201, "POST", "/accounts", admin, {"name": name, "role": "technician"})["code"]
    call(204, "POST", "/join", body={"code": code, "password": PASSWORD})
    return log_in(name)


@contextlib.contextmanager
def serving(copy=0):
    settings = dict(os.environ, PORT=str(PORTS[copy]), **ADMIN)
    with open(f"server-{copy}.log", "a") as log:
        server = subprocess.Popen([os.environ["PROGRAM"]], env=settings, stderr=log)
    try:
        wait_until_up(copy)
        yield
    finally:
        server.terminate()
        server.wait()
