// Runs inside the page. It works the controls, and hears whatever goes to the loudspeaker.
globalThis.listener = (() => {
  let analyser = null;
  const connect = AudioNode.prototype.connect;
  AudioNode.prototype.connect = function (target, ...rest) {
    if (target instanceof AudioDestinationNode) {
      analyser = connect.call(this, new AnalyserNode(this.context, { fftSize: 16384 }));
    }
    return connect.call(this, target, ...rest);
  };

  // The frames' clock only moves when the test asks it to. In between, the page goes on playing the
  // water's last move, so the same chord is heard however slow the machine is.
  const frames = new Map();
  let lastRequest = 0;
  let now = 0;
  globalThis.requestAnimationFrame = (callback) => {
    frames.set(++lastRequest, callback);
    return lastRequest;
  };
  globalThis.cancelAnimationFrame = (request) => frames.delete(request);

  function draw() {
    const due = [...frames.values()];
    frames.clear();
    for (const callback of due) callback(now);
  }

  // The page's other clock only moves between frames, so that a stall can't make one look late.
  let isDrawing = true;
  let elapsed = 0;
  performance.now = () => elapsed;
  setInterval(() => {
    elapsed += 20;
    if (isDrawing) draw();
  }, 20);

  const pause = () => new Promise((resolve) => setTimeout(resolve, 1));
  const all = (selector) => [...document.querySelectorAll(selector)];
  const labeled = (label) => document.querySelector(`[aria-label="${label}"]`);

  return {
    async pass(milliseconds) {
      const start = now;
      for (let passed = 0; passed <= milliseconds; passed += 100) {
        while (frames.size === 0) await pause();
        now = start + passed;
        draw();
        await pause();
      }
    },

    stopDrawing() {
      isDrawing = false;
    },

    startDrawing() {
      isDrawing = true;
    },

    click(label) {
      all("button, label").find((control) => control.textContent.trim() === label).click();
    },

    press(label, key) {
      labeled(label).dispatchEvent(new KeyboardEvent("keydown", { key, bubbles: true }));
    },

    set(label, value) {
      const field = labeled(label);
      field.value = value;
      for (const type of ["input", "change"]) field.dispatchEvent(new Event(type, { bubbles: true }));
    },

    notesShown: () => all(".note").map((label) => label.textContent),
    mannersShown: () => all(".manner").map((cell) => cell.textContent),

    // The last third of a second or so, or null if the audio isn't running.
    record() {
      if (analyser?.context.state !== "running") return null;
      const samples = new Float32Array(analyser.fftSize);
      analyser.getFloatTimeDomainData(samples);
      return { samples: [...samples], rate: analyser.context.sampleRate };
    },
  };
})();
