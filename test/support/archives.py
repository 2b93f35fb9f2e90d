"""Writes tar archives, as lists of entries that `tar` joins."""
import tarfile


def entry(path, text):
    header, content = tarfile.TarInfo(path), text.encode()
    header.size = len(content)
    return header.tobuf() + content + bytes(-len(content) % 512)


def copies(paths, text):
    """One text at many paths. Hard links keep the upload small."""
    entries = [entry(paths[0], text)]
    for path in paths[1:]:
        link = tarfile.TarInfo(path)
        link.type, link.linkname = tarfile.LNKTYPE, paths[0]
        entries.append(link.tobuf())
    return entries


def tar(entries):
    return b"".join(entries) + bytes(1024)
