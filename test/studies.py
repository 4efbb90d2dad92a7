"""Writes and reads study files for the scripts."""
import json
import random

ENTERED = {"uses": 3, "chances": 7}


def write(name, forms, rows, chances=10):
    """Each row maps a form to its uses, out of that many chances."""
    speakers = [
        {"code": f"S{number}", "counts": {form: {"uses": uses, "chances": chances} for form, uses in row.items()}}
        for number, row in enumerate(rows)
    ]
    with open(name, "w") as file:
        file.write(json.dumps({"forms": forms, "speakers": speakers}))


def write_noise(name, forms=1000):
    """It has 200 speakers. With 1,000 forms, each search takes many seconds."""
    rng = random.Random(1)
    names = [f"form{number}" for number in range(forms)]
    write(name, names, [{form: rng.choice([0, 5, 10]) for form in names} for _ in range(200)])


def write_sparse(name, speakers):
    """Each speaker has counts for 20 of 1,000 forms."""
    rng = random.Random(1)
    forms = [f"form{number}" for number in range(1000)]
    write(name, forms, [{form: rng.choice([0, 5, 10]) for form in rng.sample(forms, 20)} for _ in range(speakers)])


def contents(name):
    with open(name, "rb") as file:
        return file.read()


def read(name):
    return json.loads(contents(name))


def counts_by_speaker(name):
    return {speaker["code"]: speaker["counts"] for speaker in read(name)["speakers"]}


def first_cell(name):
    study = read(name)
    return study["speakers"][0]["counts"].get(study["forms"][0])
