// Steps for chromium.py. This runs in the page, and watches its Web Audio without replacing it.

// Each sound that the page has started, and where each node has been connected to.
const sounds = [];
const outputs = new Map();

const { start } = AudioBufferSourceNode.prototype;
AudioBufferSourceNode.prototype.start = function (...times) {
  const sound = { source: this, times, isStopped: false, hasEnded: false };
  this.addEventListener("ended", () => (sound.hasEnded = true));
  sounds.push(sound);
  return start.apply(this, times);
};

const { stop } = AudioScheduledSourceNode.prototype;
AudioScheduledSourceNode.prototype.stop = function (...times) {
  sounds.find(sound => sound.source === this).isStopped = true;
  return stop.apply(this, times);
};

const { connect } = AudioNode.prototype;
AudioNode.prototype.connect = function (next, ...rest) {
  outputs.set(this, next);
  return connect.call(this, next, ...rest);
};

function expect(holds, what) {
  if (!holds) throw new Error(`expected that ${what}`);
}

async function until(condition, what) {
  const deadline = performance.now() + 20_000;
  while (!condition()) {
    expect(performance.now() < deadline, what);
    await new Promise(resolve => setTimeout(resolve, 10));
  }
}

const find = selector => document.querySelector(selector);
const press = key => find("#sky").dispatchEvent(new KeyboardEvent("keydown", { key, bubbles: true }));

// Places a post where the cursor is, or plays the one that's there.
async function play() {
  const count = sounds.length;
  press("Enter");
  await until(() => sounds.length === count + 1 && find(".ring"), "the thunder plays");
  return sounds[count];
}

async function theStrikeReachesTheSpeakersOnTime() {
  await until(() => find("#sky"), "the page opens");
  press("ArrowUp");
  const { source, times } = await play();
  const panner = outputs.get(source);
  expect(outputs.get(panner) === source.context.destination, "the sound goes to the speakers");
  expect(panner.pan.value > 0, "a post on the left hears the cloud on its right");
  expect(times.length === 0 && source.playbackRate.value === 1, "it plays at once, at its own speed");

  // The post is at (1, 4), and the bolt's nearest part is its tip at (6, 0). That's 640 m away, so
  // it's heard after 1.867 s, in the tick that starts at 1.85 s.
  const silence = source.buffer.getChannelData(0).findIndex(sample => sample !== 0);
  expect(silence / source.buffer.sampleRate === 1.85, `the thunder starts at 1.85 s, and not sample ${silence}`);
  await until(() => source.context.state === "running", "the audio starts");
  return source.context;
}

async function suspendedAudioIsResumed(context) {
  await context.suspend();
  const sound = await play();
  expect(sound.source.context === context, "the page keeps its one AudioContext");
  await until(() => context.state === "running", "suspended audio is resumed");
  const resumedAt = context.currentTime;
  await until(() => sound.hasEnded, "the thunder ends");
  expect(context.currentTime - resumedAt > 1.85, "the thunder was heard before it ended");
}

async function refusedAudioIsTriedAgain(context) {
  await context.suspend();
  context.resume = () => Promise.reject(new DOMException("on a call", "InvalidStateError"));
  const unheard = await play();
  await until(() => !find(".ring"), "the thunder still plays across the screen");
  expect(context.state === "suspended" && !find("[role=alert]:not(:empty)"), "a refusal shows no error");

  // A phone may resume the audio by itself, once its call is over.
  expect(unheard.isStopped, "thunder that's over on the screen isn't left to sound later");

  delete context.resume;
  await play();
  await until(() => context.state === "running", "the next thunder resumes the audio");
}

async function onlyOneSoundsAndMuteStopsIt() {
  const [first, second] = [await play(), await play()];
  expect(first.isStopped && !second.isStopped, "a new thunder stops the one before");
  find("[aria-label=Mute]").click();
  await until(() => second.hasEnded, "Mute stops the sound");
  expect(second.isStopped, "Mute stops the sound");
}

async function run() {
  const context = await theStrikeReachesTheSpeakersOnTime();
  await suspendedAudioIsResumed(context);
  await refusedAudioIsTriedAgain(context);
  await onlyOneSoundsAndMuteStopsIt();
  return "passed";
}

run().catch(String).then(verdict => fetch("/verdict", { method: "POST", body: verdict }));
