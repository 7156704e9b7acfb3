"""How the scripts in this folder find Chromium and start it, or skip themselves without it."""
import os
import shutil
import sys
from pathlib import Path

NAME = "chromium"


def skip_if_missing(purpose):
    """Ends the script, and has `stet test` report it as skipped, if there's no Chromium."""
    if not shutil.which(NAME):
        Path(os.environ["SKIP_FILE"]).write_text(f"there's no {NAME} to {purpose}")
        sys.exit()


def command(profile, *arguments):
    """The command that starts it with no window. Two that run at once can't share a profile."""
    return [NAME, "--headless", "--no-sandbox", "--disable-gpu", f"--user-data-dir={profile}", *arguments]
