#!/usr/bin/env python3
# Fills the lines and the connections of a built server that has few file descriptors, which a scene
# doesn't limit.
import contextlib
import select

from harness import LONG_AGO, UNAVAILABLE, Client, bottle, running

TESTS = ["ecoli=8h", "nitrate=48h"]


def visit():
    """Opens a connection for one request, as the client does."""
    return contextlib.closing(Client())


def stock_one_batch(test, number):
    with visit() as desk:
        desk.deliver([bottle(kind, f"{kind}{number}", test=test) for kind in ["sample", "blank"]])


def join_line(test, name, rack=24, is_refused=False):
    analyst = Client()
    analyst.send(f"next {test} {rack} {name}")
    if not is_refused:
        assert not analyst.has_reply(0.05), (name, analyst.hear())
        return analyst
    assert analyst.has_reply(10), f"{name} is waiting"
    assert analyst.hear() == UNAVAILABLE
    analyst.close()


def sixty_analysts_ask_for_48_connections():
    with running("sixty", descriptors=128, tests=TESTS):
        line = [join_line("ecoli", f"a{n}", is_refused=n > 36) for n in range(1, 61)]
        stock_one_batch("nitrate", 1)
        with visit() as ben:
            assert ben.ask("next nitrate 24 ben")[0][:4] == ["batch", "1", "nitrate", "ben"]
        stock_one_batch("ecoli", 2)
        assert line[0].hear()[0][:4] == ["batch", "2", "ecoli", "a1"]


def a_crowd_asks_for_448_connections():
    with running("crowd", descriptors=1_024, tests=TESTS):
        crowd = [Client() for _ in range(448)]
        for analyst in crowd:
            analyst.send("next ecoli 24 ana")
        for _ in range(112):
            refused = select.select([analyst.socket for analyst in crowd], [], [], 10)[0][0]
            analyst = next(analyst for analyst in crowd if analyst.socket is refused)
            assert analyst.hear() == UNAVAILABLE
            crowd.remove(analyst)
            analyst.close()
        assert not select.select([analyst.socket for analyst in crowd], [], [], 0.5)[0]
        stock_one_batch("nitrate", 1)


def a_refused_analyst_keeps_the_connection_and_can_wait_later():
    with running("refused", descriptors=128, tests=TESTS):
        line = [join_line("ecoli", f"a{n}", rack=3) for n in range(1, 37)]
        ben = Client()
        assert ben.ask("next ecoli 3 ben") == UNAVAILABLE
        assert ben.ask("batches") == []

        line[0].leave()
        ben.send("next ecoli 3 ben")
        assert not ben.has_reply(0.5), ben.hear()


def a_49th_connection_is_told_that_there_is_no_room():
    with running("busy", descriptors=128, tests=TESTS):
        clients = [Client() for _ in range(48)]
        for client in clients:
            assert client.ask("pending") == []
        with visit() as desk:
            reply = desk.offer([bottle("sample", "S1", LONG_AGO, "ecoli")])
            assert reply == "ERR busy the server has no room for this connection", reply
            assert desk.stream.read() == ""

        clients[0].leave()
        assert Client().ask("trace S1") == "ERR unknown_label the lab never received S1"


sixty_analysts_ask_for_48_connections()
a_crowd_asks_for_448_connections()
a_refused_analyst_keeps_the_connection_and_can_wait_later()
a_49th_connection_is_told_that_there_is_no_room()
