"""Realistic contours, for the scripts to send."""
import math

import isopach


def ring(label, radius, count, note=""):
    """Returns a wavy contour, at coordinates as large as a real map grid's."""
    vertices = []
    for i in range(count):
        angle = 2 * math.pi * i / count
        reach = radius * (1 + 0.2 * math.sin(9 * angle))
        vertices.append([3_250_000_000 + round(reach * math.cos(angle)),
                         590_000_000 + round(reach * math.sin(angle))])
    return isopach.contour(label, vertices, note)


def twisted(contour):
    """Swaps two vertices a quarter of the way round from each other, so that the outline crosses."""
    vertices = list(contour["vertices"])
    far = len(vertices) // 4
    vertices[0], vertices[far] = vertices[far], vertices[0]
    return {**contour, "vertices": vertices}


def exported(contour):
    """Writes the same outline from another start, backward, and with numbers such as 300.0."""
    vertices = [[float(x), float(y)] for x, y in reversed(contour["vertices"])]
    return {**contour, "vertices": vertices[7:] + vertices[:8]}
