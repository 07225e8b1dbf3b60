// Steps for chromium.py. A browser keeps a page alive for Back, which a page test's tab never does.
// So a page can wake after a later one in the same tab has played on in its round or chase, or
// given it up.

const posts = () => document.querySelectorAll("#posts .mast").length;
const postsLeft = () => parseInt(document.querySelector(".chase-bar p + p").textContent);
const button = name => [...document.querySelectorAll("button")].find(it => (it.ariaLabel ?? it.textContent) === name);
const press = key => document.querySelector("#sky").dispatchEvent(new KeyboardEvent("keydown", { key, bubbles: true }));
const report = verdict => fetch("/verdict", { method: "POST", body: verdict });

async function until(condition, what) {
  const deadline = performance.now() + 20_000;
  while (!condition()) {
    if (performance.now() > deadline) throw new Error(`expected that ${what}`);
    await new Promise(resolve => setTimeout(resolve, 10));
  }
}

// The first step up goes to row 4.
async function placePost(row) {
  const saved = sessionStorage.rounds;
  for (let reached = 3; reached < row; reached++) press("ArrowUp");
  press("Enter");
  await until(() => sessionStorage.rounds !== saved, "a new post is saved");
}

const text = selector => document.querySelector(selector)?.textContent ?? "";
const sketch = () => document.querySelector(".sketch").getAttribute("d");
const isFresh = () => location.search === "?storm=spark-1" && posts() === 0 && sketch() === ""
  && button("Undo")?.disabled;

// Steers the keyboard's cursor to a grid point, and presses Enter there.
async function enterAt(x, y) {
  for (;;) {
    const whereabouts = text("#whereabouts");
    const [column, row] = whereabouts.match(/\d+/g)?.map(Number) ?? [-1, -1];
    if (column === x && row === y) return press("Enter");
    press(column < x ? "ArrowRight" : column > x ? "ArrowLeft" : row < y ? "ArrowUp" : "ArrowDown");
    await until(() => text("#whereabouts") !== whereabouts, "the cursor moves");
  }
}

async function drawShortLine() {
  const saved = sessionStorage.rounds;
  for (const [x, y] of [[11, 11], [8, 8], [8, 8]]) await enterAt(x, y);
  await until(() => sketch() !== "" && sessionStorage.rounds !== saved, "the line is saved");
}

async function click(name) {
  await until(() => button(name), `there's a button for ${name}`);
  button(name).click();
}

// Plays on one page, and comes to the same round on a third.
const playAndReturn = [
  async () => {
    await enterAt(1, 4);
    await enterAt(19, 2);
    await drawShortLine();
    location.assign("/?storm=spark-2");
  },
  async () => location.assign("/?storm=spark-1"),
];

async function giveUpBy(...buttons) {
  await until(() => posts() === 2, "the link finds the round");
  for (const name of buttons) await click(name);
  await until(() => location.search !== "?storm=spark-1", "the round is given up");
}

// The sky's marks, the buttons under it and the stage of any chase.
const board = () => JSON.stringify([
  posts(), sketch(), document.querySelectorAll(".anchor").length, text(".chase-bar"),
  [...document.querySelectorAll(".board button")].map(it => [it.textContent, it.disabled, it.ariaPressed]),
]);

// Each kind of thing that a page can hold of its round, whether or not that's saved.
const works = {
  "a post": () => enterAt(1, 4),
  "a line": drawShortLine,
  "a cleared line": () => drawShortLine().then(() => click("Clear the sketch")),
  "an undone line": () => drawShortLine().then(() => click("Undo")),
  "a begun line": () => enterAt(9, 3),
  "the eraser": () => click("Erase"),
  "a flash": () => drawShortLine().then(() => click("See the flash")),
};

async function leaveForNewStorm() {
  const address = location.search;
  await click("New storm");
  await until(() => button("Leave it") || location.search !== address, "New storm asks or deals");
  button("Leave it")?.click();
  await until(() => location.search !== address, "the round is given up");
}

// Does some work on a fresh page, goes through `laterPages` at `address`, and comes back. A link to
// a page's own address would replace it in the history, so each has something added.
function journey(address, what, work, laterPages, check) {
  const pages = [async () => {
    sessionStorage.fresh = board();
    await work();
    await until(() => board() !== sessionStorage.fresh, `${what} shows`);
    await new Promise(resolve => setTimeout(resolve, 50));
    sessionStorage.asLeft = board();
  }, ...laterPages];

  return [
    ...pages.map((play, i) => async () => {
      await play();
      if (i < laterPages.length) location.assign(`${address}&later`); else history.go(-laterPages.length);
    }),
    async wasKeptAlive => {
      if (!wasKeptAlive) throw new Error(`expected that Chromium keeps alive the page with ${what}`);
      await check();
      location.reload();
    },
  ];
}

const nothing = async () => {};
const visit = address => async () => location.assign(address);

function journeysAt(address) {
  const startsAfresh = what => () =>
    until(() => board() === sessionStorage.fresh, `${address} starts afresh once it's given up with ${what}`);
  const cleared = works["a cleared line"];
  return [
    visit(address),
    ...Object.entries(works).flatMap(([what, work]) =>
      journey(address, what, work, [leaveForNewStorm], startsAfresh(what))),

    // What's saved then looks just like the round that the first page has.
    ...journey(address, "a cleared line", cleared, [leaveForNewStorm, nothing], startsAfresh("Undo, and reopened")),
    ...journey("/?storm=tempest-3", "a cleared line", cleared, [leaveForNewStorm], () =>
      until(() => board() === sessionStorage.asLeft, "a round that wasn't given up keeps its Undo")),
  ];
}

// What to do each time that a page is shown.
const steps = [
  ...playAndReturn,
  async () => {
    await giveUpBy("Take back", "New storm", "Leave it");
    history.go(-2);
  },
  async wasKeptAlive => {
    if (!wasKeptAlive) throw new Error("expected that Chromium keeps the given-up round's page alive");
    await until(isFresh, "a round that's been given up starts afresh");
    location.reload();
  },
  async () => {
    await until(isFresh, "a reload shows the same");
    await playAndReturn[0]();
  },
  playAndReturn[1],
  async () => {
    await giveUpBy("See the flash", "Another Spark");
    history.go(-2);
  },
  async wasKeptAlive => {
    if (!wasKeptAlive) throw new Error("expected that Chromium keeps the flashed round's page alive");
    await until(isFresh, "a round that's been flashed and left starts afresh");
    await until(() => text(".levels small") === "best 29", "its best stays");
    await drawShortLine();
    await click("See the flash");
    await until(() => text(".points strong") === "29" && text(".seen"), "its storm stays seen");
    await click("Another Spark");
    await until(() => location.search !== "?storm=spark-1", "the round is given up again");
    location.assign("/?storm=spark-1");
  },
  async () => {
    await placePost(4);
    location.assign("/?storm=squall-2");
  },
  async () => location.assign("/?storm=spark-1"),
  async () => {
    await until(() => posts() === 1, "the storm's link finds its round");
    await placePost(5);
    history.go(-2);
  },
  async wasKeptAlive => {
    if (!wasKeptAlive) throw new Error("expected that Chromium keeps the first page alive");
    await until(() => posts() === 2, "the first page takes up the later one's post");
    location.assign("/?storm=squall-2");
  },
  async () => location.assign("/?storm=spark-1"),
  async () => {
    await until(() => button("Take back"), "the round still has its take-back");
    const saved = sessionStorage.rounds;
    button("Take back").click();
    await until(() => sessionStorage.rounds !== saved, "the take-back is saved");
    history.go(-2);
  },
  async wasKeptAlive => {
    if (!wasKeptAlive) throw new Error("expected that Chromium keeps the first page alive again");
    await until(() => posts() === 1 && !button("Take back"), "Back returns no take-back that a later page has used");
    location.assign("/?chase=1");
  },
  async () => {
    await placePost(4);
    location.assign("/?storm=squall-2");
  },
  async () => location.assign("/?chase=1"),
  async () => {
    await until(() => postsLeft() === 5, "the chase's link finds its spent post");
    await placePost(5);
    history.go(-2);
  },
  async wasKeptAlive => {
    if (!wasKeptAlive) throw new Error("expected that Chromium keeps the chase's first page alive");
    await until(() => postsLeft() === 4, "Back returns no post that a later page has spent");
    history.go(2);
  },
  async () => {
    button("New storm").click();
    await until(() => button("Leave it"), "leaving the chase asks first");
    button("Leave it").click();
    await until(() => location.search.startsWith("?storm="), "the chase is given up");
    history.go(-2);
  },
  async wasKeptAlive => {
    if (!wasKeptAlive) throw new Error("expected that Chromium still keeps that page alive");
    await until(() => posts() === 0 && postsLeft() === 6, "a chase that's been given up starts afresh");
    location.reload();
  },
  ...journeysAt("/?storm=spark-3"),
  ...journeysAt("/?chase=3"),
  ...journey("/?chase=3", "a begun line", works["a begun line"], [async () => {
    await works["a flash"]();
    await click("Next storm");
    await until(() => sessionStorage.rounds.includes('"level":"squall","number":3'), "the next storm is saved");
  }], () => until(
    () => text(".chase-bar").includes("Storm 2") && !document.querySelector(".anchor"),
    "a line that was begun in one storm isn't finished in the next",
  )),
  () => report("passed"),
];

addEventListener("pageshow", async event => {
  const step = Number(sessionStorage.step ?? 0);
  sessionStorage.step = step + 1;
  try {
    await until(() => document.querySelector("#sky") && sessionStorage.rounds, "the page opens");

    // To leave a page before it has finished loading would replace it in the history.
    await new Promise(resolve => setTimeout(resolve, 100));
    await steps[step](event.persisted);
  } catch (error) {
    await report(String(error));
  }
});
