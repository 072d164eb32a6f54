"""One small server that stands in for both services, with a sample student called ann.

For a demo, pass it a command to run against them: python3 test/services.py tmp/main ann
"""
import datetime
import http.server
import json
import os
import subprocess
import sys
import threading
import urllib.parse


def attempt(exercise, days_ago, answer, grade, hints=0, regrade=None):
    now = datetime.datetime.now(datetime.timezone.utc)
    at = now - datetime.timedelta(days=days_ago)
    regrades = [{"at": now.isoformat(), "grade": regrade}] if regrade else []
    return dict(exercise=exercise, at=at.isoformat(), answer=answer, grade=grade, hints=hints, regrades=regrades)


def skill(id, name, prerequisites, prompts):
    exercises = [{"id": f"{id}-{n}", "prompt": prompt, "skills": [id]} for n, prompt in enumerate(prompts, 1)]
    return dict(id=id, name=name, prerequisites=prerequisites, exercises=exercises)


SKILLS = [
    skill("chain", "Chain rule", ["power", "compose"], ["d/dx √(3x+1)", "d/dx 1/(x²+1)", "d/dx (2x+1)³"]),
    skill("power", "Power rule", ["exp"], ["d/dx x⁵", "d/dx 3x²", "d/dx √x"]),
    skill("compose", "Composing functions", [], ["Write sin(x²) as f(g(x))"]),
    skill("exp", "Exponent laws", [], [
        "Write 1/x³ as a power", "Write √x as a power", "Simplify x²·x³",
        "Simplify (x²)³", "Write 1/√x as a power", "Simplify x⁻²·x⁵",
    ]),
]

ATTEMPTS = [
    attempt("chain-1", 1, "3/(2√(3x+1))", "correct", hints=2),
    attempt("chain-1", 1.01, "(3/2)√(3x+1)", "wrong"),
    attempt("chain-2", 2, "1/(2x)", "wrong"),
    attempt("chain-3", 3, "6(2x+1)²", "correct"),
    attempt("power-1", 7, "5x⁴", "correct"),
    attempt("power-2", 8, "x·6", "wrong", regrade="correct"),
    attempt("power-3", 9, "1/(2√x)", "correct", hints=1),
    attempt("exp-1", 40, "x^(1/3)", "wrong"),
    attempt("exp-2", 41, "x^(1/2)", "correct", hints=1),
    attempt("exp-3", 42, "x⁵", "correct"),
    attempt("exp-4", 300, "x⁶", "correct"),
]


def run(command, skills=SKILLS, attempts=ATTEMPTS, page_size=4, is_limited=lambda path: False, **options):
    """Serves the data on the loopback address for as long as the command runs."""
    lists = {
        "/students/ann/attempts": attempts,
        "/students/ann/exercises": sorted({each["exercise"] for each in attempts}),
    }
    records = {f"/skills/{each['id']}": each for each in skills}
    records.update({f"/exercises/{one['id']}": one for each in skills for one in each["exercises"]})

    class Handler(http.server.BaseHTTPRequestHandler):
        protocol_version = "HTTP/1.1"
        disable_nagle_algorithm = True

        def do_GET(self):
            url = urllib.parse.urlsplit(self.path)
            found = records.get(url.path)
            if url.path in lists:
                items = lists[url.path]
                start = int(dict(urllib.parse.parse_qsl(url.query)).get("cursor", 0))
                end = start + page_size
                found = {"items": items[start:end], "next": str(end) if end < len(items) else None}

            status = 429 if is_limited(self.path) else 200 if found else 404
            body = json.dumps(found if status == 200 else None).encode()
            self.send_response(status)
            self.send_header("Content-Length", str(len(body)))
            self.end_headers()
            self.wfile.write(body)

        def log_message(self, *_):
            pass

    with http.server.ThreadingHTTPServer(("127.0.0.1", 0), Handler) as server:
        threading.Thread(target=server.serve_forever, daemon=True).start()
        address = f"http://127.0.0.1:{server.server_port}"
        settings = {**os.environ, "PRACTICE_URL": address, "CURRICULUM_URL": address}
        try:
            return subprocess.run(command, env=settings, timeout=120, **options)
        finally:
            server.shutdown()


if __name__ == "__main__":
    sys.exit(run(sys.argv[1:]).returncode)
