"""How light a color is, worked out apart from the program."""


def luminance(color):
    channels = [int(color[at:at + 2], 16) / 255 for at in (1, 3, 5)]
    linear = [c / 12.92 if c <= 0.04045 else ((c + 0.055) / 1.055) ** 2.4 for c in channels]
    return 0.2126 * linear[0] + 0.7152 * linear[1] + 0.0722 * linear[2]


def gray_level(color):
    light = luminance(color)
    return round(255 * (12.92 * light if light <= 0.0031308 else 1.055 * light ** (1 / 2.4) - 0.055))


def lightness(color):
    """CIE L*, to the nearest whole number."""
    light = luminance(color)
    return round(116 * light ** (1 / 3) - 16 if light > (6 / 29) ** 3 else (29 / 3) ** 3 * light)


def shade(color):
    return "dark" if lightness(color) < 40 else "medium" if lightness(color) < 70 else "light"
