// Measures a picture of the page by brightness alone, as someone who sees no colors would.
window.lightMeter = (() => {
  const linear = (part) => (part <= 0.04045 ? part / 12.92 : ((part + 0.055) / 1.055) ** 2.4);

  function brightness(pixels, at) {
    const [red, green, blue] = [0, 1, 2].map((part) => linear(pixels[4 * at + part] / 255));
    return 0.2126 * red + 0.7152 * green + 0.0722 * blue;
  }

  // For each match, the contrast with its corner of its middle, and of its boldest pixel.
  async function read(png, selector) {
    const bytes = Uint8Array.from(atob(png), (it) => it.charCodeAt(0));
    const picture = await createImageBitmap(new Blob([bytes]));
    const pen = new OffscreenCanvas(picture.width, picture.height).getContext("2d");
    pen.drawImage(picture, 0, 0);

    return [...document.querySelectorAll(selector)].map((element) => {
      const box = element.getBoundingClientRect();
      const area = [box.x, box.y, box.width, box.height].map((it) => it * devicePixelRatio);
      const { data, width, height } = pen.getImageData(...area.map(Math.round));
      const ground = brightness(data, 0) + 0.05;
      const contrasts = Array.from({ length: width * height }, (_, at) => {
        const light = brightness(data, at) + 0.05;
        return Math.max(light / ground, ground / light);
      });

      return [contrasts[(height >> 1) * width + (width >> 1)], Math.max(...contrasts)];
    });
  }

  return { read };
})();
