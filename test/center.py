"""What the scripts share: a data center's folder, and timed runs of the built program, $PROGRAM."""
import json
import os
import resource
import subprocess
import tempfile


def server_names(count):
    return [f"server-{number:04}" for number in range(count)]


def package_names(count):
    return [f"package-{number}" for number in range(count)]


def group(name, servers):
    return {"name": name, "wait_days": 1, "servers": servers}


def entries(packages, version):
    """Returns a list for `patches` or `fallbacks`."""
    return [{"package": package, "version": version} for package in packages]


def reports(date, servers, packages, version):
    """Returns the rows of installed.csv in which each server has this version of each package."""
    return [(date, server, package, version) for server in servers for package in packages]


def blame(incident, server, package, version):
    """Returns a row of incidents.csv."""
    return (incident, server, "caused_by_patch", "", package, version)


class Center:
    """A new folder for the command, with no incidents."""

    def __init__(self):
        self.folder = tempfile.mkdtemp(dir=".")
        self.write_incidents([])

    def write_site(self, **lists):
        with open(f"{self.folder}/site.json", "w") as file:
            json.dump(lists, file)

    def write_installed(self, rows):
        self._write_csv("installed.csv", "date,server,package,version", rows)

    def write_incidents(self, rows):
        self._write_csv("incidents.csv", "id,server,status,closed,package,version", rows)

    def _write_csv(self, name, header, rows):
        with open(f"{self.folder}/{name}", "w") as file:
            file.write(header + "\n")
            file.writelines(",".join(map(str, row)) + "\n" for row in rows)

    def start(self, date, *options):
        command = [os.environ["PROGRAM"], self.folder, "--date", date, *options]
        return subprocess.Popen(command, stdout=subprocess.PIPE)

    def run(self, date, *options):
        """Returns the output of a run that has to succeed, and its seconds of CPU."""
        before = resource.getrusage(resource.RUSAGE_CHILDREN).ru_utime
        process = self.start(date, *options)
        output, _ = process.communicate()
        assert process.returncode == 0, process.returncode
        return output, resource.getrusage(resource.RUSAGE_CHILDREN).ru_utime - before

    def briefing(self, date, *options):
        """Does the same with --json, and parses the output."""
        output, seconds = self.run(date, "--json", *options)
        return json.loads(output), seconds
