#!/usr/bin/env python3
"""Makes one call, and prints what comes back. Exits with 0 if the call's status is `done`.

    demo/call.py PORT '{"function": "count", "args": 3, "timeout_ms": 5000}'
"""
import json
import socket
import sys

broker = socket.create_connection(("127.0.0.1", int(sys.argv[1])))
broker.sendall(json.dumps({"type": "call", "id": "1", **json.loads(sys.argv[2])}).encode() + b"\n")
for line in broker.makefile(encoding="utf-8"):
    print(line, end="", flush=True)
    message = json.loads(line)
    if message["type"] == "answer":
        sys.exit(message["status"] != "done")
sys.exit("the connection ended")
