"""The makings of picture files and compressed files, written apart from the program's own."""
import zlib

ROW_RUNS, BORDERS = 0, 1


def header(magic, width, height, max_sample):
    return b"%s\n%d %d\n%d\n" % (magic, width, height, max_sample)


def gray(width, height, pixels, max_sample=255):
    return header(b"P5", width, height, max_sample) + pixels


def color(width, height, pixels, max_sample=255):
    return header(b"P6", width, height, max_sample) + pixels


def method_of(compressed):
    return compressed[4]


def varint(number):
    return bytes([number]) if number < 128 else bytes([number % 128 + 128]) + varint(number // 128)


def with_checksum(start):
    return start + zlib.crc32(start).to_bytes(4, "little")
