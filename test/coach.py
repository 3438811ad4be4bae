"""What the scripts share. This has no #! line, so it isn't run as one."""
import os
import resource
import subprocess

UNBEATABLE = "No strategy has a better worst case."
BEST_FOR_START = "No strategy that starts with your word has a better worst case."


def seconds_taken(lesson, *arguments):
    """Runs $PROGRAM on the lesson's text, and returns the processor time that it used."""
    before = resource.getrusage(resource.RUSAGE_CHILDREN).ru_utime
    command = [os.environ["PROGRAM"], *arguments]
    subprocess.check_output(command, input=lesson.encode(), timeout=120)
    return resource.getrusage(resource.RUSAGE_CHILDREN).ru_utime - before
