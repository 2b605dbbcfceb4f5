"""Building blocks for the commands that the tests run under a ceiling."""
import mmap
import os
import signal
import time

held = []


def hold(mib):
    """Takes private memory, which a later fork shares until one side writes to it."""
    if mib:
        held.append(mmap.mmap(-1, mib << 20, mmap.MAP_PRIVATE | mmap.MAP_POPULATE))


def rename(name):
    with open("/proc/self/comm", "w") as comm:
        comm.write(name)


def helper(name, mib=0, on_term=signal.SIG_DFL, then=lambda: None):
    """Forks a helper that sleeps for a minute, and returns its pid once it holds its memory."""
    reader, writer = os.pipe()
    pid = os.fork()
    if pid == 0:
        rename(name)
        signal.signal(signal.SIGTERM, on_term)
        hold(mib)
        os.close(writer)
        then()
        time.sleep(60)
        os._exit(0)
    os.close(writer)
    os.read(reader, 1)
    os.close(reader)
    return pid


def lose_first_thread(then=lambda: time.sleep(60)):
    """Ends the calling thread, and leaves the process to another, which calls `then`."""
    import ctypes, threading  # Other commands stay smaller without these.
    threading.Thread(target=then).start()
    ctypes.CDLL(None).pthread_exit(0)


def end(pids):
    for pid in pids:
        os.kill(pid, signal.SIGKILL)
        os.waitpid(pid, 0)
