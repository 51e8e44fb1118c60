#!/usr/bin/env python3
"""Plays the largest game against the built server: eight members, who each give three speeches of
twenty long words that nobody has said before. It's played with the closing speeches sealed, and
without. Each member first tries to copy the latest speech on the record."""
import http.cookiejar, json, os, re, subprocess, time, urllib.error, urllib.request

origin = os.environ["URL"].rstrip("/")


def eventually(find):
    for _ in range(600):
        if found := find():
            return found
        time.sleep(0.05)
    raise TimeoutError(log_text())


def log_text():
    with open("log") as log:
        return log.read()


def joined(name):
    """Returns a function that calls the server as a new user."""
    opener = urllib.request.build_opener(
        urllib.request.ProxyHandler({}),
        urllib.request.HTTPCookieProcessor(http.cookiejar.CookieJar()),
    )

    def call(export, **arguments):
        headers = {"content-type": "application/json", "origin": origin}
        request = urllib.request.Request(f"{origin}/_calls/{export}", json.dumps(arguments).encode(), headers)
        return json.loads(opener.open(request, timeout=30).read() or "null")

    account = {"name": name, "email": f"{name}@example.com", "password": "a-long-password"}
    already_logged = len(log_text())
    call("account/join", **account)
    code = eventually(lambda: re.search(r"mail: +(\w+-\w+-\w+)\n", log_text()[already_logged:]))
    call("account/join", **account, code=code[1])
    return call


def speech_for(turn):
    gap = [" ", ",", "🎩"][turn % 3]
    return gap.join(f"{turn * 20 + word:é>19}" for word in range(20))


def expect_refused_as_copy(give, copied_turn, order):
    try:
        give(speech_for(copied_turn))
    except urllib.error.HTTPError as refusal:
        source = f"{order[copied_turn % 8]}'s speech in round {copied_turn // 8 + 1}"
        assert json.load(refusal)["message"] == f"That copies ten words in a row from {source}."
    else:
        raise AssertionError("a copy was accepted")


def play(speaker, members, is_sealed):
    code = speaker("motions/propose", motion="This House would reach the Moon")
    for member in members.values():
        member("seats/sit_down", code=code)
    speaker("chair/open", code=code, is_sealed=is_sealed)

    order = [member["name"] for member in speaker("debates/show", code=code)["members"]]
    for turn, name in enumerate(order * (2 if is_sealed else 3)):
        speak = lambda speech: members[name]("floor/speak", code=code, turn=turn, speech=speech)
        if turn > 0:
            expect_refused_as_copy(speak, turn - 1, order)
        speak(speech_for(turn))
        speaker("chair/rule", code=code, turn=turn, ruling="allow")

    if is_sealed:
        for turn in reversed(range(16, 24)):
            hand_in = lambda speech: members[order[turn % 8]]("envelopes/hand_in", code=code, contents={"speech": speech})
            expect_refused_as_copy(hand_in, 15, order)
            hand_in(speech_for(turn))
        for turn in range(16, 24):
            assert speaker("debates/show", code=code)["awaiting_ruling"] == speech_for(turn)
            speaker("chair/rule", code=code, turn=turn, ruling="allow")

    standings = speaker("debates/show", code=code)["standings"]
    assert [standing["place"] for standing in standings] == [1, 2, 3, 4, 5, 6, 7, 8], standings
    assert all(standing["target"] + standing["distance"] == 480 for standing in standings), standings


with open("log", "w") as output:
    settings = {**os.environ, "SMTP": "log"}
    server = subprocess.Popen([os.environ["PROGRAM"]], env=settings, stdout=output, stderr=output)
    try:
        eventually(lambda: f"ready {os.environ['PORT']}" in log_text())
        speaker = joined("sam")
        members = {name: joined(name) for name in "ann bo cy di ed flo gwen hal".split()}
        for is_sealed in [False, True]:
            play(speaker, members, is_sealed)
    finally:
        server.terminate()
        server.wait()
