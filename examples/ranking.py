"""Reads a verdict's reply, and prints each reading's rank, manuscripts and broken rules."""
import json
import sys

reply = json.load(sys.stdin)
if "error" in reply:
    sys.exit(reply["message"])

for ranked in reply["verdict"]["ranking"]:
    reading = ranked["reading"]
    manuscripts = ", ".join(reading["manuscripts"]) or "(a mixture)"
    broken = ", ".join(f"{it['rule']} in line {it['line']}" for it in reading["breaches"])
    print(f"{ranked['rank']}  {manuscripts}  breaks {broken or 'no rule'}")
