#!/usr/bin/env python3
# Starts the built server on a folder or a port that's in use, and on a folder that's damaged.
import os
import pathlib
import stat

from harness import LONG_AGO, PORT, Client, bottle, launched, running

TESTS = ["ecoli=8h"]
S1 = bottle("sample", "S1", LONG_AGO, "ecoli")


def exit_code_before_listening(data, port=PORT):
    with launched(data, tests=TESTS, port=port) as server:
        assert not server.is_listening
        return server.exit_code()


def mode(path):
    return stat.S_IMODE(path.stat().st_mode)


def a_second_server_leaves_the_first_alone():
    with running("first", tests=TESTS):
        desk = Client()
        desk.deliver([S1])
        assert exit_code_before_listening("first", port=PORT + 1) == 3
        assert exit_code_before_listening("second") == 1
        assert desk.ask("lapsed") == ["sample S1 ecoli lapsed 2020-01-01T08:00:00Z".split()]


def saved_data_is_private_and_is_refused_if_cut_short():
    with running("cut", tests=TESTS) as server:
        Client().deliver([S1])
        server.stop()

    folder = pathlib.Path("cut")
    assert mode(folder) == 0o700
    assert {mode(file) for file in folder.iterdir()} == {0o600}

    largest = max(folder.iterdir(), key=os.path.getsize)
    os.truncate(largest, os.path.getsize(largest) // 2)
    assert exit_code_before_listening("cut") == 4


a_second_server_leaves_the_first_alone()
saved_data_is_private_and_is_refused_if_cut_short()
