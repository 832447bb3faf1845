#!/usr/bin/env python3
# Plans, claims and hands back whole days at 60 rooms of six visits each, on the built server.
import datetime, http.client, json, os, subprocess, time, uuid

port = int(os.environ["PORT"])
settings = {
    "ADMIN_EMAIL": "admin@example.com", "ADMIN_PASSWORD": "a-long-password", "SMTP": "log",
    "MAIL_FROM": "app@example.com", "SITE_URL": os.environ["URL"],
}
cookie = ""


def call(export, **arguments):
    global cookie
    connection = http.client.HTTPConnection("127.0.0.1", port, timeout=60)
    headers = {"content-type": "application/json", "cookie": cookie, "idempotency-key": str(uuid.uuid4())}
    connection.request("POST", f"/_calls/{export}", json.dumps(arguments), headers)
    reply = connection.getresponse()
    body = reply.read()
    assert reply.status == 200, (export, reply.status, body)
    cookie = reply.getheader("set-cookie", cookie).split(";")[0]
    return json.loads(body)


def timed(export, **arguments):
    start = time.monotonic()
    result = call(export, **arguments)
    seconds = time.monotonic() - start
    print(f"{export}: {seconds * 1000:.0f} ms")
    return result, seconds


def sign_in():
    for _ in range(300):
        try:
            return call("account/sign_in", email=settings["ADMIN_EMAIL"], password=settings["ADMIN_PASSWORD"])
        except ConnectionRefusedError:
            time.sleep(0.1)
    raise TimeoutError("the server didn't start")


def try_day(guests, day, windows, expected):
    for earliest, latest in windows:
        call("errands/add", guest_ids=guests, item="tea", day=day, earliest=earliest, latest=latest, is_daily=False)

    # The quickest of three, since the machine may be busy with other tests.
    stretch = {"day": day, "first_room": None, "last_room": None, "from": 0, "until": 287}
    plan, seconds = min((timed("round_plan/show", stretch=stretch) for _ in range(3)), key=lambda it: it[1])
    assert seconds < 1, seconds
    assert (len(plan["visits"]), len(plan["left_out"])) == (expected, 360 - expected)

    stops = [
        {"guest_id": it["room"]["guest_id"], "room": it["room"]["number"], "at": it["at"],
         "errand_ids": [errand["id"] for errand in it["errands"]]}
        for it in plan["visits"]
    ]
    timed("visits/claim_round", seen={"day": day, "stops": stops})
    held = call("board/my_round")["stops"]
    assert [(it["room"]["number"], it["visit"]["when"]["slot"]) for it in held] == [(it["room"], it["at"]) for it in stops]

    visit_ids = [it["visit"]["state"]["id"] for it in held]
    timed("visits/hand_back_day", seen={"staff_id": held[0]["visit"]["staff_id"], "day": day, "visit_ids": visit_ids})
    assert call("round_plan/show", stretch=stretch) == plan


server = subprocess.Popen([os.environ["PROGRAM"]], env=os.environ | settings, stdout=subprocess.DEVNULL, stderr=subprocess.DEVNULL)
try:
    sign_in()
    guests = [
        call("rooms/check_in", name=f"Guest {n}", email=f"guest-{n}@example.com", number=str(n), has_routine=False)
        for n in range(301, 361)
    ]
    today = datetime.date.fromisoformat(call("board/show", day=None)["day"])

    # Six meals of an hour each, and then windows so wide that every five minutes is taken.
    meals = [(f"{hour:02}:30", f"{hour + 1:02}:30") for hour in range(7, 19, 2)]
    try_day(guests, str(today + datetime.timedelta(2)), meals, 6 * 13)
    wide = [(f"{hour:02}:00", f"{hour + 3:02}:55") for hour in range(0, 24, 4)]
    try_day(guests, str(today + datetime.timedelta(3)), wide, 288)
finally:
    server.terminate()
    server.wait()
