"""How a script ends."""

import sys


def finish(faults):
    """Passes if there are none, and otherwise prints them all and fails."""
    sys.exit("\n".join(faults) if faults else 0)
