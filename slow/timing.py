"""Times a built program."""
import os
import time


def measure(program, *commands):
    """Runs it with each list of arguments. Returns the seconds that they took together, and their peak memory in MB."""
    start, peak = time.monotonic(), 0
    for command in commands:
        _, status, usage = os.wait4(os.posix_spawnp(program, [program, *command], os.environ), 0)
        assert status == 0, f"{command} failed"
        peak = max(peak, usage.ru_maxrss / 1024)
    return time.monotonic() - start, peak
