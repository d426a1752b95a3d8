# Large and hard charts, for the scripts beside this file.


# Each arrow is a kind, a sender and a receiver. They're all level, and each has a row.
def level(arrows, names):
    return {
        "processes": [{"id": n, "name": name} for n, name in enumerate(names)],
        "messages": [
            {"label": f"m{row}", "kind": kind, "from": sender, "to": receiver,
             "send_row": row, "arrival_row": row}
            for row, (kind, sender, receiver) in enumerate(arrows)
        ],
    }


def numbered(processes):
    return [f"p{n}" for n in range(processes)]


# In each round a client calls a server, the server replies, and a server sends a client a blocking
# message. They're chosen at random, from the starting number.
def rounds(count, start=1, processes=10):
    servers = processes * 3 // 10
    clients = processes - servers
    x, arrows = start, []
    for _ in range(count):
        x = x * 48271 % 2147483647
        client, server = x % clients, clients + x // clients % servers
        rest = x // (clients * servers)
        arrows += [("call", client, server), ("reply", server, client),
                   ("blocking", clients + rest % servers, rest // servers % clients)]
    return level(arrows, numbered(processes))


# Clients take turns to queue messages to one server, p0. A message is sent every `spacing` rows, and
# arrives `drop` rows lower.
def turns(clients, count=2000, spacing=3, drop=1):
    drawn = level([("queued", 1 + n % clients, 0) for n in range(count)], numbered(clients + 1))
    for n, message in enumerate(drawn["messages"]):
        message.update(send_row=spacing * n, arrival_row=spacing * n + drop)
    return drawn


# Clients take turns to send one server a request, and each gets its response before the next.
def exchanges(clients, count, request, response):
    arrows = []
    for n in range(count):
        client = 1 + n % clients
        arrows += [(request, client, 0), (response, 0, client)]
    return level(arrows, numbered(clients + 1))


# In each part, one of two calls has to be answered before `last` hears from it, and either will do.
# The search tries every mixture of those choices, so with 20 parts it doesn't end in hours.
def hard(parts=20):
    last = 7 * parts
    arrows = []
    for a, b, s, t, x, y, z in (range(first, first + 7) for first in range(0, last, 7)):
        arrows += [("call", a, s), ("call", b, t), ("queued", s, y), ("queued", t, x),
                   ("queued", z, s), ("queued", z, t), ("reply", s, a), ("reply", t, b),
                   ("blocking", x, a), ("blocking", y, b), ("queued", x, y), ("queued", y, last)]
    return level(arrows + [("queued", last, 0)], numbered(last + 1))
