"""Helpers for the scripts in test/ and slow/. Importing any of them lets a script import `send`."""
import sys
from pathlib import Path

sys.path.insert(0, str(Path(__file__).resolve().parents[2] / "client"))
