#!/usr/bin/env python3
"""Damages a LiveSplit file in many ways, and checks that the built program calls it malformed just
when Python's expat does.
"""
import os
import random
import subprocess
from xml.parsers import expat

DOCUMENT = """<!-- splits --><?editor any?>
<Run version='1.7'><Icon><![CDATA[<&]]></Icon><Segments><Segment a="&lt;" b = '"'>
<Name>Mines &amp; T&#246;wer&#x21;</Name><é:x-1 /></Segment ></Segments></Run>
"""
PIECES = [*"<>/&;#x'\"=!?-[] \r\x01é×1:", "<a>", "</a>", "<a/>", "]]>", "<!--", "-->", " a='1'", ""]


def is_well_formed(document):
    try:
        expat.ParserCreate().Parse(document, True)
        return True
    except expat.ExpatError:
        return False


rng = random.Random(1)
accepted = 0
for _ in range(1000):
    document = DOCUMENT
    for _ in range(rng.randint(1, 2)):
        at = rng.randrange(len(document) + 1)
        document = document[:at] + rng.choice(PIECES) + document[at + rng.randrange(3) :]

    command = [os.environ["PROGRAM"], "-", "--livesplit", "--target", "1", "--restart", "0"]
    done = subprocess.run(command, input=document.encode(), capture_output=True)
    if is_well_formed(document.encode()):
        assert done.returncode == 1 or b"no segments" in done.stderr, (document, done)
        accepted += 1
    else:
        assert (done.returncode, done.stdout) == (2, b""), (document, done)
        assert b"malformed" in done.stderr, (document, done)

assert 100 < accepted < 900, "too few files were of each kind"
