// Films the page: all of its markup at each frame, and each sound that it starts. The clock and the
// random numbers are under its control, so that two visits can be compared exactly.
window.camera = (() => {
  const film = [];
  const waiting = new Map();
  let now = 0, lastId = 0, lastRandom = 0;

  function schedule(callback, delay) {
    waiting.set(++lastId, { callback, at: now + delay });
    return lastId;
  }

  window.requestAnimationFrame = (callback) => schedule(callback, 1);
  window.setTimeout = (callback, delay = 0) => schedule(callback, delay);
  window.cancelAnimationFrame = window.clearTimeout = (id) => waiting.delete(id);
  performance.now = Date.now = () => now;
  crypto.getRandomValues = (numbers) => {
    numbers.forEach((_, index) => (numbers[index] = ++lastRandom));
    return numbers;
  };

  const start = AudioBufferSourceNode.prototype.start;
  AudioBufferSourceNode.prototype.start = function (...times) {
    const words = new Int32Array(this.buffer.getChannelData(0).buffer);
    film.push(`A sound with the hash ${words.reduce((hash, it) => Math.imul(hash, 31) ^ it, 0)}`);
    start.apply(this, times);
  };

  function shoot() {
    const fields = [...document.querySelectorAll("input, select")].map((it) => [it.value, it.checked]);
    film.push(`${document.documentElement.outerHTML}\n${fields}`);
  }

  return {
    // Lets time pass, at five frames a second.
    async roll(seconds) {
      shoot();
      for (let frame = 0; frame < seconds * 5; frame++) {
        now += 200;
        for (const [id, { callback, at }] of [...waiting]) {
          if (at <= now && waiting.delete(id)) callback(now);
        }

        await player.pause(0);
        shoot();
      }
    },

    // Hands over what's been filmed since the last call.
    develop: () => film.splice(0),
  };
})();
