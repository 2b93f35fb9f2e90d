"""Outages that a script in test/ and slow/limits.py both run, each at its own size, and a check of their rankings."""
import random

from .archives import entry
from .timing import timed


def expect_perfect(best, failing, healthy):
    """An explanation or an entry of lines points to failing, and all of these servers support it."""
    assert (best["points_to"], best["score"]) == ("failing", 1), best
    counts = [(best[side]["supporting"], best[side]["contradicting"]) for side in ["failing", "healthy"]]
    assert counts == [(failing, 0), (healthy, 0)], best


def planted_outage(service, servers, files):
    """Servers fail if they have a new TLS setting and no CA bundle, except for web0. Twenty more of
    their files name the host, and a hundred vary at random. Returns the incident's address."""
    settings = "setting = value\n" * 40
    common = [entry(f"packages/{n % 50}/conf.d/{n}.conf", f"# {n}\n") for n in range(files - 122)]
    noise = [[entry(f"noise/{n}", value) for value in "ab"] for n in range(100)]

    def server(i):
        rng = random.Random(i)
        entries = common + [rng.choice(pair) for pair in noise]
        entries += [entry(f"host/{n}.conf", f"host = {i} {n}\n{settings}") for n in range(20)]
        entries += [entry("tls.conf", "old" if i % 2 else "new"), entry("ca.pem", "ca")][: 2 if i % 5 else 1]
        return i % 10 == 0 and i > 0, entries

    incident = service.open_incident()
    service.upload_all(incident, servers, server)
    service.call("POST", f"{incident}/ignores", {"path": "*", "line": "host = *"})
    report = service.explain(incident)
    best = report["pairs"]["explanations"][0]
    assert report["searched_all_pairs"]
    assert [variant["path"] for variant in best["variants"]] == ["ca.pem", "tls.conf"], best
    assert best["failing"]["supporting"] == servers // 10 - 1
    assert best["healthy"]["contradicting_servers"] == ["web0"]

    service.kill()
    with timed("restart"):
        service.start()
    assert service.explain(incident) == report
    return incident


def scattered_files(service, servers, files, sharing, path_size=0):
    """Every fourth server fails, because of app.conf. Each other file is on `sharing` servers, chosen at random."""
    rng = random.Random(0)
    folders = [[entry("app.conf", "pool = 50\n" if i % 4 else "pool = 5\n")] for i in range(servers)]
    for n in range(files):
        file = entry(f"sites/{n}.conf".ljust(path_size, "x"), f"site = {n}\n")
        for folder in rng.sample(folders, sharing):
            folder.append(file)

    incident = service.open_incident()
    service.upload_all(incident, servers, lambda i: (i % 4 == 0, folders[i]))
    for query in ["", "limit=1"]:
        best = service.explain(incident, query)["singles"]["explanations"][0]
        assert best["variants"][0]["path"] == "app.conf", best
        expect_perfect(best, failing=servers // 4, healthy=servers - servers // 4)
    return incident
