"""Reads back what the SVG files show."""
import re
from xml.etree import ElementTree

SVG = "{http://www.w3.org/2000/svg}"


def covered_points(path, points):
    loops = [[tuple(map(int, corner.split())) for corner in loop.split("L")] for loop in re.findall("M(.*?)Z", path)]
    edges = [edge for loop in loops for edge in zip(loop, loop[1:] + loop[:1])]
    xs, ys = zip(*(start for start, _ in edges))
    for x in range(min(xs) + 1, max(xs), 2):
        for y in range(min(ys) + 1, max(ys), 2):
            crossings = sum(
                (y1 > y) != (y2 > y) and x < x1 + (y - y1) * (x2 - x1) / (y2 - y1) for (x1, y1), (x2, y2) in edges
            )
            if (x, y) in points and crossings % 2:
                yield x, y


def read_picture(name):
    """Returns the picture's root, and the color behind each paint."""
    root = ElementTree.parse(f"made/{name}.svg").getroot()
    return root, {f"url(#{each.get('id')})": each[0].get("fill") for each in root.iter(SVG + "pattern")}


def painted(name, points):
    """Returns the color at each point, and what pointing there shows."""
    root, colors = read_picture(name)
    return {
        point: (colors.get(path.get("fill"), path.get("fill")), path.find(SVG + "title").text)
        for path in root.find(SVG + "g")
        for point in covered_points(path.get("d"), points)
    }
