// Runs in the page, for count_grains.py. It finds the squares and the grains from the canvas's
// pixels alone, knowing nothing of where the game meant to put them.
(() => {
  const canvas = document.querySelector("canvas");
  const { width, height } = canvas;
  const pixels = canvas.getContext("2d").getImageData(0, 0, width, height).data;

  // The patches of touching pixels in which one channel is over `least`.
  function patches(channel, least) {
    const seen = new Uint8Array(width * height), found = [], waiting = [];
    const reach = at => {
      if (seen[at] || pixels[4 * at + channel] <= least) return;
      seen[at] = 1;
      waiting.push(at);
    };

    for (let start = 0; start < width * height; start++) {
      reach(start);
      if (waiting.length === 0) continue;
      const patch = { area: 0, left: width, right: 0, top: height, bottom: 0, tint: null };
      while (waiting.length > 0) {
        const at = waiting.pop(), x = at % width, y = (at - x) / width;
        patch.area += 1;
        patch.left = Math.min(patch.left, x);
        patch.right = Math.max(patch.right, x);
        patch.top = Math.min(patch.top, y);
        patch.bottom = Math.max(patch.bottom, y);
        patch.tint ??= tintAt(at);
        if (x > 0) reach(at - 1);
        if (x < width - 1) reach(at + 1);
        if (y > 0) reach(at - width);
        if (y < height - 1) reach(at + width);
      }

      found.push(patch);
    }

    return found;
  }

  // The jar and the sign are bright too, but only rice has the colors in paint/.
  const tints = new Map([
    [0xe9dfc6, "ivory"], [0xfffcf2, "ivory"], [0xee7f4f, "surplus"], [0xffa377, "surplus"],
  ]);
  const tintAt = at =>
    tints.get(pixels[4 * at] << 16 | pixels[4 * at + 1] << 8 | pixels[4 * at + 2]) ?? null;

  // The squares are the two largest opaque patches, and the clerk's is to the left or above.
  const squares = patches(3, 254).sort((a, b) => b.area - a.area).slice(0, 2);
  squares.sort((a, b) => a.left + a.top - b.left - b.top);

  // The totals beside the rows have a red of 207, so one that covered a grain would cut into it.
  return { squares, grains: patches(0, 210).filter(patch => patch.tint !== null) };
})()
