"""Packs a shot with the built program, and checks its size and every frame."""
import shutil

from draw_shots import save
from program import program, read_folder


def check_shot(title, drawings, shown=1, max_share=None):
    save("shot", drawings, shown)
    frames, shot = read_folder("shot"), program("pack", "shot", "-")
    assert program("pack", "shot", "-", STET_CORES="1") == shot, "one core gives other bytes"

    program("unpack", "-", "back", data=shot)
    assert read_folder("back") == frames, "a frame changed"
    for name in sorted(frames)[::1 + len(frames) // 20]:
        assert program("decode", "--frame", name, "-", "-", data=shot) == frames[name], f"{name} changed"

    apart = sum(len(program("encode", "-", "-", data=picture)) for picture in frames.values())
    print(f"{title}: {apart:,} bytes apart, and {len(shot):,} as a shot", flush=True)
    assert len(shot) <= apart + sum(len(name) + 16 for name in frames)
    assert max_share is None or len(shot) <= apart * max_share
    for folder in ["shot", "back"]:
        shutil.rmtree(folder)
