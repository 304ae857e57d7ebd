#!/usr/bin/env python3
"""A coach mails the longest message to a large team, through a relay that's slow to begin."""
import email, email.policy, socketserver, sys, threading, time

sys.dont_write_bytecode = True
from league import Team, accepted, eventually, league

PLAYER_COUNT = int(sys.argv[1]) if len(sys.argv) > 1 else 100
LONGEST = "é\n.\n" + "😀" * 3_996
MAX_SECONDS = 5  # Sending takes under a tenth of a second.

mails, is_called, may_answer = [], threading.Event(), threading.Event()


class Relay(socketserver.StreamRequestHandler):
    """Keeps each whole mail that has a coach's message, and greets nobody until `may_answer`."""

    def handle(self):
        is_called.set()
        may_answer.wait(60)
        self.wfile.write(b"220 ready\r\n")
        for command in self.rfile:
            if command == b"QUIT\r\n":
                return
            if command == b"DATA\r\n":
                self.wfile.write(b"354 go on\r\n")
                if not self.read_mail():
                    return
            self.wfile.write(b"250 ok\r\n")

    def read_mail(self):
        lines = []
        for line in self.rfile:
            if line == b".\r\n":
                mail = email.message_from_bytes(b"".join(lines), policy=email.policy.default)
                if mail.get_content().startswith("cal wrote:"):
                    mails.append(mail)
                return True
            lines.append(line.removeprefix(b"."))
        return False


socketserver.ThreadingTCPServer.daemon_threads = True
socketserver.ThreadingTCPServer.request_queue_size = 64

with socketserver.ThreadingTCPServer(("127.0.0.1", 0), Relay) as relay, league() as cast:
    threading.Thread(target=relay.serve_forever, daemon=True).start()
    names = [f"player{number}" for number in range(PLAYER_COUNT)]
    ids = [accepted(cast.registrar, it, kind="player", guardian_ids=[cast.ben.id]) for it in names]
    talk = Team(cast, "Everyone", ids).start()
    address = "127.0.0.1:%d" % relay.server_address[1]
    cast.restart(SMTP=address, MAIL_FROM="league@example.com", SITE_URL="https://app.example")

    def send(talk, text):
        began = time.monotonic()
        cast.cal.call("messages/post", id=talk, typed_from=1, text=text, is_mailed=True)
        seconds = time.monotonic() - began
        print(f"sending: {seconds:.2f} s")
        assert seconds < MAX_SECONDS, f"sending took {seconds:.1f} s"

    # Maya is disabled while her mail is already waiting for the relay's greeting.
    send(cast.talk, "Practice is off tonight.")
    time.sleep(1)
    assert is_called.is_set()
    cast.registrar.call("logins/set_disabled", id=cast.maya.id, is_disabled=True)
    send(talk, LONGEST)
    may_answer.set()

    began = time.monotonic()
    expected = [(f"{it}@example.com", "x" * 120) for it in names + ["ben", "dana"]]
    expected += [("ben@example.com", "Practice"), ("dana@example.com", "Practice")]
    eventually(lambda: len(mails) >= len(expected))
    print(f"{len(mails)} mails: {time.monotonic() - began:.2f} s")
    time.sleep(2)
    assert sorted((str(it["to"]), str(it["subject"])) for it in mails) == sorted(expected)
    for mail in mails:
        assert mail["subject"] == "Practice" or LONGEST in mail.get_content().replace("\r\n", "\n")

    # Cal is disabled while his own mails are waiting for the greeting.
    is_called.clear()
    may_answer.clear()
    send(cast.talk, "Ring me.")
    assert is_called.wait(30)
    cast.registrar.call("logins/set_disabled", id=cast.cal.id, is_disabled=True)
    may_answer.set()
    time.sleep(3)
    assert len(mails) == len(expected), "a disabled coach's mail was sent"
