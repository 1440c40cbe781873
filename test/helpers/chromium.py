"""Drives the built page in Chromium."""
import contextlib
import functools
import itertools
import json
import os
import shutil
import subprocess
import time

from helpers.server import ADMIN, URL, running_server

CHROMIUM = os.environ.get("CHROME_PATH") or shutil.which("chromium") or shutil.which("google-chrome")


@contextlib.contextmanager
def open_tab():
    """Gives a function that sends the tab a DevTools command. Chromium takes those on pipes 3 and 4."""
    flags = ["--headless", "--no-sandbox", "--remote-debugging-pipe", "--user-data-dir=profile"]
    shell = ["sh", "-c", 'exec "$@" 3<&0 4>&1 >chromium.log 2>&1', "sh"]
    chromium = subprocess.Popen(shell + [CHROMIUM] + flags, stdin=subprocess.PIPE, stdout=subprocess.PIPE)
    ids = itertools.count(1)

    def send(session, method, **params):
        command = {"id": next(ids), "method": method, "params": params} | session
        chromium.stdin.write(json.dumps(command).encode() + b"\0")
        chromium.stdin.flush()
        while True:
            text = b"".join(itertools.takewhile(lambda byte: byte > b"\0", iter(lambda: chromium.stdout.read(1), b"")))
            reply = json.loads(text)
            if reply.get("id") == command["id"]:
                return reply.get("result", {})

    try:
        target = send({}, "Target.createTarget", url="about:blank")
        yield functools.partial(send, send({}, "Target.attachToTarget", flatten=True, **target))
    finally:
        chromium.terminate()
        chromium.wait()


def once_true(tab, script):
    for _ in range(600):
        reply = tab("Runtime.evaluate", expression=script, awaitPromise=True, returnByValue=True)
        if value := reply.get("result", {}).get("value"):
            return value
        time.sleep(0.1)
    raise SystemExit(f"never true: {script}")


def texts(tab, selector):
    return once_true(tab, f"[...document.querySelectorAll('{selector}')].map(it => it.textContent)")


def sign_in_as_admin(tab):
    tab("Page.navigate", url=f"{URL}/healthz")
    request = {"method": "POST", "headers": {"Content-Type": "application/json"}, "body": json.dumps(ADMIN)}
    once_true(tab, f"fetch('/_calls/account/sign_in', {json.dumps(request)}).then(reply => reply.ok)")


def become_phone(tab):
    tab("Emulation.setDeviceMetricsOverride", width=390, height=800, deviceScaleFactor=1, mobile=True)
    tab("Emulation.setTouchEmulationEnabled", enabled=True)


def visit(tab, address):
    once_true(tab, "window.isOldPage = true")
    tab("Page.navigate", url=URL + address)
    once_true(tab, "!window.isOldPage && document.readyState == 'complete'")


def tap(tab, label):
    """Touches the control that has this label, once it's still and nothing covers it."""
    x, y = once_true(tab, f"""(async label => {{
        const control = [...document.querySelectorAll('a, button, input')].find(it =>
            [it.ariaLabel, it.innerText.trim(), it.labels?.[0]?.innerText.trim()].includes(label))
        const middle = box => [box.x + box.width / 2, box.y + box.height / 2]
        control.scrollIntoView({{block: 'center'}})
        const point = middle(control.getBoundingClientRect())
        await new Promise(done => setTimeout(done, 100))
        return `${{point}}` == middle(control.getBoundingClientRect())
            && control.contains(document.elementFromPoint(...point)) && point
    }})({json.dumps(label)})""")
    tab("Input.dispatchTouchEvent", type="touchStart", touchPoints=[{"x": x, "y": y}])
    tab("Input.dispatchTouchEvent", type="touchEnd", touchPoints=[])
    time.sleep(0.6)  # The page drops a quick second tap.


def enter(tab, label, text):
    tap(tab, label)
    tab("Input.insertText", text=text)


def run(check):
    """Starts the server and a tab, and gives the tab to `check`."""
    if not CHROMIUM:
        with open(os.environ["SKIP_FILE"], "w") as skip:
            skip.write("Chromium isn't installed.")
    else:
        with running_server(), open_tab() as tab:
            check(tab)
