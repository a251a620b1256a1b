"""Runs the built program, $PROGRAM, and reads what it writes. Each script has a folder to itself."""
import csv
import json
import os
import subprocess
import xml.etree.ElementTree


def run(model, exit_code=0, timeout=None):
    """Returns the run's standard error."""
    with open("model.json", "w") as file:
        json.dump(model, file)
    ran = subprocess.run([os.environ["PROGRAM"], "model.json", "out"], capture_output=True, timeout=timeout)
    assert ran.returncode == exit_code, ran
    return ran.stderr.decode()


def table(name):
    with open("out/" + name, encoding="utf-8", newline="") as file:
        return list(csv.DictReader(file))


def shapes(picture, tag):
    return list(xml.etree.ElementTree.parse("out/" + picture).iterfind(".//{*}" + tag))


def labels(picture):
    return [label.text for label in shapes(picture, "text")]


def corners(line):
    return [complex(*map(float, pair.split(","))) for pair in line.get("points").split()]
