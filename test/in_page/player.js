// What a player can do. Controls are found by their labels, as in a page test.
window.player = (() => {
  // This is kept, since another helper may replace the page's timers.
  const realTimeout = window.setTimeout.bind(window);
  const pause = (ms) => new Promise((resolve) => realTimeout(resolve, ms));

  const find = (label) =>
    [...document.querySelectorAll("button, input, select")].find(
      (control) => (control.ariaLabel ?? control.textContent).trim() === label,
    );

  async function until(condition) {
    const deadline = new Date().getTime() + 60_000;
    while (!condition()) {
      if (new Date().getTime() > deadline) throw new Error(`Gave up waiting for ${condition}`);
      await pause(10);
    }
  }

  async function click(label) {
    const control = find(label);
    if (!control || control.disabled) throw new Error(`${label} can't be clicked`);
    control.click();
    await pause(0);
  }

  async function choose(speed, spacing) {
    find("Speed").value = speed;
    find("Speed").dispatchEvent(new Event("input", { bubbles: true }));
    await click(spacing);
  }

  // Gives each bottle of the guess its level, from digits such as "231".
  async function fillIn(levels, afterEach = () => {}) {
    for (const [slot, level] of [...levels].entries()) {
      await click(`Bottle ${slot + 1}, level ${level}`);
      await afterEach();
    }
  }

  async function write(label, number) {
    find(label).value = number;
    find(label).dispatchEvent(new Event("change", { bubbles: true }));
    await pause(0);
  }

  async function goTo(road) {
    [...document.querySelectorAll("[role=tab]")].find((it) => it.textContent.includes(road)).click();
    await pause(0);
  }

  // The page takes a link's code out of the address once it has opened that crate.
  const arrive = () => until(() => location.search === "" && find("Speed"));

  return { pause, find, until, click, choose, fillIn, write, goTo, arrive };
})();
