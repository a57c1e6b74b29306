// Gives the page a real AudioContext, and records all that reaches its destination.
window.microphone = (() => {
  const context = new AudioContext();
  const speakers = context.destination;
  const tap = new GainNode(context);
  Object.defineProperty(context, "destination", { value: tap });
  window.AudioContext = Object.assign(function () { return context; }, {
    prototype: AudioContext.prototype,
  });

  const blocks = [];
  const recorded = () => blocks.at(-1)?.frame ?? 0;

  return {
    rate: context.sampleRate,
    now: () => Math.round(context.currentTime * context.sampleRate),
    suspend: () => context.suspend(),

    async start() {
      await context.audioWorklet.addModule("/in_page/recorder.js");
      const recorder = new AudioWorkletNode(context, "recorder");
      recorder.port.onmessage = (message) => blocks.push(message.data);
      tap.connect(recorder).connect(speakers);
      await context.resume();
    },

    // Waits for this stretch of the context's own time to have been played.
    async record(from, seconds) {
      const sound = new Array(Math.round(seconds * context.sampleRate)).fill(0);
      await player.until(() => recorded() >= from + sound.length);
      for (const { frame, samples } of blocks) {
        samples.forEach((sample, index) => {
          const at = frame + index - from;
          if (at >= 0 && at < sound.length) sound[at] = sample;
        });
      }

      return sound;
    },
  };
})();
