// listen.py puts this in the page before it loads. It measures what the page's real AudioContext
// sends to the speakers.
const meter = { analyser: null };

const connect = AudioNode.prototype.connect;
AudioNode.prototype.connect = function (target, ...rest) {
  if (target instanceof AudioDestinationNode) {
    // It remembers most of a second, so a slow machine doesn't miss a short note.
    meter.analyser = connect.call(this, new AnalyserNode(this.context, { fftSize: 32768 }));
  }
  return connect.call(this, target, ...rest);
};

meter.level = () => {
  const samples = new Float32Array(32768);
  meter.analyser?.getFloatTimeDomainData(samples);
  return samples.reduce((most, sample) => Math.max(most, Math.abs(sample)), 0);
};

// Returns whether the condition came true within about half a minute.
meter.waitFor = async condition => {
  for (let tries = 0; tries < 1500; tries++) {
    if (condition()) return true;
    await new Promise(done => setTimeout(done, 20));
  }
  return false;
};

meter.isSoundBarred = async () => {
  const context = new AudioContext();
  await Promise.race([context.resume(), new Promise(done => setTimeout(done, 500))]);
  const isBarred = context.state == "suspended";
  await context.close();
  return isBarred;
};
