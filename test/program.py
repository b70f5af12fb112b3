"""What the Python scripts here and in slow/ share to run the built program, which is $PROGRAM."""
import itertools
import os
import subprocess

PICTURE, MAP = "clean.ppm", "map.ppm"
link_names = map(str, itertools.count(1))


def start(frames, *options, cores=4):
    """Returns a process that's saving PICTURE and MAP in the working folder."""
    command = [os.environ["PROGRAM"], *frames, "-o", PICTURE, "-m", MAP, *options]
    environment = {**os.environ, "STET_CORES": str(cores)}
    return subprocess.Popen(command, env=environment, stdout=subprocess.PIPE, text=True)


def stack(frames, *options, cores=4):
    """Returns the report, picture and map of a run that has to succeed."""
    process = start(frames, *options, cores=cores)
    try:
        report, _ = process.communicate(timeout=600)
    finally:
        process.kill()
    assert process.returncode == 0, (process.returncode, options)
    return report, b"".join(read_output(PICTURE)), b"".join(read_output(MAP))


def read_output(name):
    """Yields an output in pieces, without the line that marks it, which has to be its second."""
    with open(name, "rb") as file:
        yield file.readline()
        assert file.readline() == b"# made by empty-square\n", name
        while piece := file.read(1 << 20):
            yield piece


def links(frame, count):
    """Returns that many new names for a frame, which are the next numbers."""
    names = list(itertools.islice(link_names, count))
    for name in names:
        os.symlink(frame, name)
    return names
