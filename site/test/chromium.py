"""Drives the built site in Chromium, for what a page test's tab can't do."""
import fcntl, functools, http.server, json, os, select, shutil, subprocess, sys, tempfile
import threading, time

PATIENCE = 60  # seconds


def sheet_of(children, adults):
    """Everybody is there from 3 to 4. The first ten children are in Acorn, and the rest in Oak."""
    hours = [{"from": 900, "to": 960}]
    return {
        "title": "Test",
        "ratios": {"bands": [{"from_age": 0, "per_adult": 8}]},
        "rooms": [{"id": 1, "name": "Acorn", "capacity": 10}, {"id": 2, "name": "Oak", "capacity": 10}],
        "children": [
            {"id": n, "name": f"Kid {n}", "age": 9, "room": 1 if n <= 10 else 2, "week": [hours] * 5}
            for n in range(1, children + 1)
        ],
        "staff": [
            {"id": n, "name": f"Adult {n}", "room": 2, "week": [{"hours": hours, "visits": [], "breaks": []}] * 5}
            for n in range(1, adults + 1)
        ],
        "plans": [[]] * 5,
    }


class QuietFiles(http.server.SimpleHTTPRequestHandler):
    def log_message(self, *_):
        pass


class Browser:
    def __enter__(self):
        program = os.environ.get("CHROME_PATH") or shutil.which("chromium")
        if not program:
            sys.exit("Chromium isn't on PATH, and CHROME_PATH isn't set.")

        files = functools.partial(QuietFiles, directory=os.environ["SITE"])
        self.server = http.server.ThreadingHTTPServer(("127.0.0.1", 0), files)
        threading.Thread(target=self.server.serve_forever, daemon=True).start()
        self.profile = tempfile.TemporaryDirectory(ignore_cleanup_errors=True)

        # Chromium reads DevTools' commands from descriptor 3, and answers on 4.
        (its_input, self.commands), (self.answers, its_output) = os.pipe(), os.pipe()
        ends = [fcntl.fcntl(end, fcntl.F_DUPFD, 5) for end in (its_input, its_output)]
        self.process = subprocess.Popen(
            [program, "--headless", "--no-sandbox", "--remote-debugging-pipe",
             "--window-size=1400,900", f"--user-data-dir={self.profile.name}"],
            preexec_fn=lambda: (os.dup2(ends[0], 3), os.dup2(ends[1], 4)),
            close_fds=False, stdout=subprocess.DEVNULL, stderr=subprocess.DEVNULL,
        )
        self.unread, self.last_id = b"", 0
        return self

    def __exit__(self, *_):
        self.process.terminate()
        self.process.wait()
        self.server.shutdown()
        self.profile.cleanup()

    def call(self, method, session=None, **params):
        self.last_id += 1
        command = {"id": self.last_id, "method": method, "params": params}
        if session:
            command["sessionId"] = session
        os.write(self.commands, json.dumps(command).encode() + b"\0")
        while True:
            while b"\0" not in self.unread:
                assert select.select([self.answers], [], [], PATIENCE)[0], f"no answer to {method}"
                self.unread += os.read(self.answers, 1 << 20)
            message, self.unread = self.unread.split(b"\0", 1)
            answer = json.loads(message)
            if answer.get("id") == self.last_id:
                assert "error" not in answer, answer
                return answer["result"]


class Tab:
    def __init__(self, browser):
        address = f"http://127.0.0.1:{browser.server.server_port}/"
        target = browser.call("Target.createTarget", url=address)["targetId"]
        session = browser.call("Target.attachToTarget", targetId=target, flatten=True)["sessionId"]
        self.call = functools.partial(browser.call, session=session)
        self.wait_for("!!document.querySelector('.roster td')")

    def run(self, script):
        answer = self.call("Runtime.evaluate", expression=script, returnByValue=True, awaitPromise=True)
        assert "exceptionDetails" not in answer, answer
        return answer["result"].get("value")

    def wait_for(self, script):
        deadline = time.monotonic() + PATIENCE
        while not (value := self.run(script)):
            assert time.monotonic() < deadline, f"never true: {script}"
            time.sleep(0.05)
        return value

    def click(self, selector, text=""):
        """Clicks the first match that shows and whose text begins so, once it has stopped moving."""
        x, y = self.wait_for(f"""(async () => {{
          const found = [...document.querySelectorAll({json.dumps(selector)})]
            .find(it => it.checkVisibility() && it.textContent.trim().startsWith({json.dumps(text)}))
          if (!found) return null
          found.scrollIntoView({{block: 'center'}})
          await new Promise(done => setTimeout(done, 400))
          const box = found.getBoundingClientRect()
          return [box.x + box.width / 2, box.y + box.height / 2]
        }})()""")
        for kind in ["mousePressed", "mouseReleased"]:
            self.call("Input.dispatchMouseEvent", type=kind, x=x, y=y, button="left", clickCount=1)

    def type(self, text):
        for letter in text:
            key = {"\r": "Enter"}.get(letter, letter)
            self.call("Input.dispatchKeyEvent", type="keyDown", key=key, text=letter)
            self.call("Input.dispatchKeyEvent", type="keyUp", key=key)

    def choose(self, item):
        self.click("button", "Sheet")
        self.click("[role=menuitem]", item)

    def open_sheet(self, sheet):
        self.choose("Open a copy")
        self.wait_for("!!document.querySelector('input[type=file]')")
        self.run(f"""{{
          const field = document.querySelector('input[type=file]'), chosen = new DataTransfer()
          chosen.items.add(new File([{json.dumps(json.dumps(sheet))}], 'sheet.json'))
          field.files = chosen.files
          field.dispatchEvent(new Event('change', {{bubbles: true}}))
        }}""")
        self.wait_for("!document.querySelector('dialog[open]')")
