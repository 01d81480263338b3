"""Makes up a season whose true order is known, as seen through cameras with wrong clocks."""
import csv
import random
from dataclasses import dataclass
from datetime import datetime, timedelta

OPENING = datetime(2026, 5, 2, 11, 0)


@dataclass
class Camera:
    name: str
    prefix: str
    extensions: list
    lenses: list
    seconds_fast: float
    seconds_gained_per_day: float
    counter: int

    def reading(self, second):
        off = self.seconds_fast + self.seconds_gained_per_day * second / 86400
        return (OPENING + timedelta(seconds=second + off)).isoformat(" ", "milliseconds")


class Season:
    """`pictures` has each picture's files, in true order. Only the X-T5's pairs skip the R5."""

    def __init__(self, events, scenes, moments):
        self.random = random.Random(1)
        self.rows, self.pictures, self.pairs, self.changes = [], [], [], []
        self.second = 0
        self.cameras = [
            Camera("Canon R5", "IMG_", ["CR3", "JPG"], ["RF 24-70", "RF 85"], 0, 0, 9980),
            Camera("Canon R6", "IMG_", ["CR3"], ["RF 70-200", "RF 85"], 3725, 1.5, 0),
            Camera("Fuji X-T5", "DSCF", ["RAF"], ["XF 23"], -86400 * 366, -0.8, 410),
        ]
        for event in range(events):
            self.second = event * 3 * 86400
            self.folder = (OPENING + timedelta(seconds=self.second)).date()
            self._shoot_event(event, scenes, moments)
        self._shoot_pairs()

    def _shoot_event(self, event, scenes, moments):
        if event == 0:
            self._shoot_pairs()
        for _ in range(scenes):
            self._shoot_scene(self.random.randint(moments // 3, moments))

    def _shoot_scene(self, moments):
        main, second, _ = self.cameras
        present = [main, main, second, self.random.choice(self.cameras)]
        for _ in range(moments):
            camera = self.random.choice(present)
            lens = self.random.choice(camera.lenses)
            for _ in range(self.random.choice([1, 1, 1, 3, 7])):
                self._shoot(camera, lens)
                self.second += 0.125
            self.second += self.random.choice([1, 6, 20, 45, 90])
        self.second += self.random.randint(600, 3000)

    def _shoot_pairs(self):
        # Pictures of one instant are listed with the busier camera first, as these are.
        for first, second in zip(self.cameras, self.cameras[1:]):
            self.pairs.append([self._shoot(each, each.lenses[0]) for each in (first, second)])
            self.second += 10

    def _shoot(self, camera, lens):
        camera.counter = camera.counter % 9999 + 1
        stem = f"{self.folder}/{camera.name.split()[1]}/{camera.prefix}{camera.counter:04}"
        files = [f"{stem}.{extension}" for extension in camera.extensions]
        self.rows += [[file, camera.name, camera.reading(self.second), lens, ""] for file in files]
        if self.random.random() < 0.3:
            files.append(f"{stem}.xmp")
            self.rows.append([files[-1], "", "", "", self.random.choice([-1, 1, 2, 2, 3, 3, 4, 5])])
        self.pictures.append(files)
        return files[0]

    def write(self, rows):
        for path, header, body in [
            ("listing.csv", ["file", "camera", "time", "lens", "rating"], rows),
            ("pairs.csv", ["first", "second"], self.pairs),
            ("changes.csv", ["before", "after", "by"], self.changes),
        ]:
            with open(path, "w", newline="") as file:
                csv.writer(file, lineterminator="\n").writerows([header] + body)


class ChangedSeason(Season):
    """The R6 is set afresh for each event, and the R5 is put back by an hour in the middle of it."""

    def _shoot_event(self, event, scenes, moments):
        main, second, _ = self.cameras
        if event > 0:
            second.seconds_fast = self.random.randint(-300, 300)
            self.changes.append(["", self._shoot(second, ""), ""])
            self.second += 10
        self._shoot_pairs()
        for scene in range(scenes):
            if scene == scenes // 2:
                before = self._shoot(main, "")
                self.second += 60
                main.seconds_fast -= 3600
                self.changes.append([before, self._shoot(main, ""), "-1h"])
                self.second += 10
            self._shoot_scene(self.random.randint(moments // 3, moments))
        self._shoot_pairs()
