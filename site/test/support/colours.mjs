// How colours stand out from each other. These run in the page, so pass them to `page.run`.

// The backgrounds under an element, from the bottom up.
export function behind(element) {
  return element ? [...behind(element.parentElement), getComputedStyle(element).backgroundColor] : [];
}

// WCAG's ratio between a colour and the layers of `ground` that it's painted on.
export function contrast(colour, ground) {
  const paint = (window.swatch ??= new OffscreenCanvas(1, 1).getContext("2d", { willReadFrequently: true }));
  function luminance(layers) {
    for (const layer of ["white", ...layers.filter((it) => it !== "none")]) {
      paint.fillStyle = layer;
      paint.fillRect(0, 0, 1, 1);
    }

    const [r, g, b] = [...paint.getImageData(0, 0, 1, 1).data].map((part) => ((part / 255 + 0.055) / 1.055) ** 2.4);
    return 0.2126 * r + 0.7152 * g + 0.0722 * b;
  }

  const pair = [luminance(ground), luminance([...ground, colour])];
  return (Math.max(...pair) + 0.05) / (Math.min(...pair) + 0.05);
}
