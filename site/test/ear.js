// listen.py puts this in the page before it loads. The page gets an AudioContext that renders to a
// recording, and whose clock moves only when it's told to. So a slow machine hears the same sound.
const ear = { context: null, rate: 44100, seconds: 0, isAsleep: false };

window.AudioContext = class extends OfflineAudioContext {
  constructor() {
    super(2, ear.rate * ear.length, ear.rate);
    if (ear.context) throw new Error("the page made a second AudioContext");
    ear.context = this;
  }

  get state() { return ear.isAsleep ? "suspended" : "running"; }
  async resume() { ear.isAsleep = false; }

  carryOn() {
    if (this.recording) super.resume();
    else this.recording = this.startRendering();
  }
};

ear.pause = ms => new Promise(done => setTimeout(done, ms));

// The page's tasks may run as late as the next frame.
ear.settle = async () => {
  await new Promise(requestAnimationFrame);
  await ear.pause(0);
};

ear.record = async seconds => {
  if (!ear.context || ear.isAsleep) throw new Error("the page's sound isn't running");
  ear.seconds += seconds;
  const paused = ear.context.suspend(ear.seconds);
  ear.context.carryOn();
  await paused;
  return ear.seconds;
};

// Ends the recording, and returns its highest sample.
ear.finish = async () => {
  ear.context.carryOn();
  const recording = await ear.context.recording;
  ear.channels = [recording.getChannelData(0), recording.getChannelData(1)];
  const peak = samples => samples.reduce((most, sample) => Math.max(most, Math.abs(sample)), 0);
  return Math.max(...ear.channels.map(peak));
};

ear.samplesBefore = (seconds, count) => {
  const end = Math.round(seconds * ear.rate);
  return ear.channels.map(samples => Array.from(samples.subarray(end - count, end)));
};
