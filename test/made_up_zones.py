"""Makes up zones for the scripts, and says plainly who they serve.

A city is a list of restaurants. Each is a name and a list of zones, and a zone is an outline and a
list of holes.
"""
import math


class Ring:
    """It mustn't cross itself. audit.py has a model for those that do."""

    def __init__(self, points, origin=(0, 0)):
        self.points = [(origin[0] + round(x), origin[1] + round(y)) for x, y in points]
        self.text = " ".join(f"{x},{y}" for x, y in self.points)
        xs, ys = zip(*self.points)
        self.box = min(xs), min(ys), max(xs), max(ys)

    def place(self, x, y):
        """Returns 1 inside the ring, 0 on it and -1 outside, by its winding number."""
        if not (self.box[0] <= x <= self.box[2] and self.box[1] <= y <= self.box[3]):
            return -1
        winding = 0
        for (ax, ay), (bx, by) in zip(self.points, self.points[1:] + self.points[:1]):
            area = (ax - x) * (by - y) - (ay - y) * (bx - x)
            if area == 0 and (ax - x) * (bx - x) + (ay - y) * (by - y) <= 0:
                return 0
            winding += (ax <= x < bx and area < 0) - (bx <= x < ax and area > 0)
        return 1 if winding else -1


def blob(centre, point_count, reach_at, origin=(0, 0)):
    """Returns a ring whose distance from the centre is `reach_at` each angle."""
    angles = [i * math.tau / point_count for i in range(point_count)]
    points = [(centre[0] + reach * math.cos(angle), centre[1] + reach * math.sin(angle))
              for angle, reach in zip(angles, map(reach_at, angles))]
    return Ring(points, origin)


def write_city(path, city):
    with open(path, "w") as text:
        for name, zones in city:
            print("restaurant", name, file=text)
            for outline, holes in zones:
                print("outline", outline.text, file=text)
                for hole in holes:
                    print("hole", hole.text, file=text)


def names_at(city, x, y):
    return sorted(name for name, zones in city if any(
        outline.place(x, y) >= 0 and all(hole.place(x, y) <= 0 for hole in holes)
        for outline, holes in zones))
