// Runs on the audio thread, so no sample is dropped however busy the page is.
registerProcessor("recorder", class extends AudioWorkletProcessor {
  process([channels]) {
    this.port.postMessage({ frame: currentFrame, samples: channels[0] ?? new Float32Array(128) });
    return true;
  }
});
