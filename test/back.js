// Steps for chromium.py. A browser keeps a page alive for Back, which a page test's tab never does.
// So a page can wake after a later one in the same tab has played on in its round or chase, or
// given it up.
//
// Each story below starts with nothing saved. It lists the pages that the tab shows in turn, with
// how it gets to each and what it does there.

// Reading the page

const text = selector => document.querySelector(selector)?.textContent ?? "";
const button = name => [...document.querySelectorAll("button")].find(it => (it.ariaLabel ?? it.textContent) === name);
const posts = () => document.querySelectorAll("#posts .mast").length;
const postsLeft = () => parseInt(text(".chase-bar p + p"));
const sketch = () => document.querySelector(".sketch").getAttribute("d");
const isLineBegun = () => document.querySelector(".anchor") !== null;

// The address, the sky's marks, the buttons under it and the stage of any chase.
const board = () => JSON.stringify([
  location.search, posts(), sketch(), isLineBegun(), text(".chase-bar"),
  [...document.querySelectorAll(".board button")].map(it => [it.textContent, it.disabled, it.ariaPressed]),
]);

const sleep = ms => new Promise(resolve => setTimeout(resolve, ms));

function expect(holds, what) {
  if (!holds) throw new Error(`expected that ${what}`);
}

async function until(condition, what) {
  const deadline = performance.now() + 20_000;
  while (!condition()) {
    expect(performance.now() < deadline, what);
    await sleep(10);
  }
}

const expectFresh = () => until(() => board() === sessionStorage.freshBoard, "it starts afresh");

// Playing

const press = key => document.querySelector("#sky").dispatchEvent(new KeyboardEvent("keydown", { key, bubbles: true }));

// Steers the keyboard's cursor to a grid point, and presses Enter there.
async function enterAt(x, y) {
  for (;;) {
    const whereabouts = text("#whereabouts");
    const [column, row] = whereabouts.match(/\d+/g)?.map(Number) ?? [-1, -1];
    if (column === x && row === y) return press("Enter");
    press(column < x ? "ArrowRight" : column > x ? "ArrowLeft" : row < y ? "ArrowUp" : "ArrowDown");
    await until(() => text("#whereabouts") !== whereabouts, "the cursor moves");
  }
}

async function click(name) {
  await until(() => button(name), `there's a button for ${name}`);
  button(name).click();
}

// Makes a move, and waits until that's saved.
async function saved(move) {
  const before = sessionStorage.rounds;
  await move();
  await until(() => sessionStorage.rounds !== before, "the move is saved");
}

async function drawShortLine() {
  await saved(async () => {
    for (const [x, y] of [[11, 11], [8, 8], [8, 8]]) await enterAt(x, y);
  });
  await until(() => sketch() !== "", "the line shows");
}

async function flashShortLine() {
  await drawShortLine();
  await saved(() => click("See the flash"));
}

async function placeTwoPostsAndDraw() {
  await saved(() => enterAt(1, 4));
  await saved(() => enterAt(19, 2));
  await drawShortLine();
}

// Presses a button that deals a new storm, and agrees if it asks. Returns whether it asked.
async function giveUp(name = "New storm") {
  const address = location.search;
  await click(name);
  await until(() => button("Leave it") || location.search !== address, `${name} asks or deals`);
  const question = button("Leave it");
  question?.click();
  await until(() => location.search !== address, "the round is given up");
  return question !== undefined;
}

// Each kind of thing that a page can hold of its round, whether or not that's saved.
const works = {
  "a post": () => enterAt(1, 4),
  "a line": drawShortLine,
  "a cleared line": () => drawShortLine().then(() => click("Clear the sketch")),
  "an undone line": () => drawShortLine().then(() => click("Undo")),
  "a begun line": () => enterAt(9, 3),
  "the eraser": () => click("Erase"),
  "a flash": flashShortLine,
};

// Does one of those on a fresh page, and notes how that leaves the board.
const leaveWith = what => async () => {
  await expectFresh();
  await works[what]();
  await until(() => board() !== sessionStorage.freshBoard, `${what} shows`);
  await sleep(50);
  sessionStorage.boardAsLeft = board();
};

// The ways to get to a page. Each takes what to do there.

const start = (address, play) => ({ go: () => location.assign(address), play, startsStory: true });
const reload = play => ({ go: () => location.reload(), play });
const forward = (count, play) => ({ go: () => history.go(count), play });
const back = (count, play) => ({ go: () => history.go(-count), play, wakes: true });

// A link to the page's own address would replace it in the history, so this adds something.
const link = (address, play) => ({ go: () => location.assign(`${address}&later`), play });

// The stories

const spark = "/?storm=spark-1";
const chase = "/?chase=1";
const elsewhere = "/?storm=squall-2";

const stories = new Map();
const story = (title, pages) => stories.set(title, pages);

story("a round that's given up after a take-back starts afresh", [
  start(spark, placeTwoPostsAndDraw),
  link(elsewhere),
  link(spark, async () => {
    await until(() => posts() === 2, "the link finds the round");
    await click("Take back");
    expect(await giveUp(), "leaving the round asks first");
  }),
  back(2, expectFresh),
  reload(expectFresh),
]);

story("a round that's flashed and left starts afresh, and its storm stays seen", [
  start(spark, placeTwoPostsAndDraw),
  link(elsewhere),
  link(spark, async () => {
    await until(() => posts() === 2, "the link finds the round");
    await click("See the flash");
    expect(!await giveUp("Another Spark"), "leaving a flashed round doesn't ask");
  }),
  back(2, async () => {
    await until(() => text(".levels small") === "best 29", "its best stays");
    await expectFresh();
    await flashShortLine();
    await until(() => text(".points strong") === "29" && text(".seen"), "its storm stays seen");
    await giveUp("Another Spark");
  }),
]);

story("a page takes up a later page's post, and the next time that it wakes, a take-back", [
  start(spark, () => saved(() => enterAt(1, 4))),
  link(elsewhere),
  link(spark, async () => {
    await until(() => posts() === 1, "the link finds the round");
    await saved(() => enterAt(1, 5));
  }),
  back(2, () => until(() => posts() === 2, "the first page takes up the later one's post")),
  link(elsewhere),
  link(spark, () => saved(() => click("Take back"))),
  back(2, () => until(() => posts() === 1 && !button("Take back"), "Back returns no take-back")),
]);

story("Back returns no post that a chase has spent, until the chase is given up", [
  start(chase, () => saved(() => enterAt(1, 4))),
  link(elsewhere),
  link(chase, async () => {
    await until(() => postsLeft() === 5, "the link finds the spent post");
    await saved(() => enterAt(1, 5));
  }),
  back(2, () => until(() => postsLeft() === 4, "Back returns no post")),
  forward(2, async () => expect(await giveUp(), "leaving the chase asks first")),
  back(2, async () => {
    await expectFresh();
    expect(postsLeft() === 6, "it has all its posts");
  }),
]);

story("a line that was begun in one storm of a chase isn't finished in the next", [
  start(chase, leaveWith("a begun line")),
  link(chase, async () => {
    await flashShortLine();
    await saved(() => click("Next storm"));
  }),
  back(1, () => until(() => text(".chase-bar").includes("Storm 2") && !isLineBegun(), "the Squall has no line begun")),
]);

for (const address of [spark, chase]) {
  for (const what of Object.keys(works)) {
    story(`${address} starts afresh once it's given up with ${what}`, [
      start(address, leaveWith(what)),
      link(address, giveUp),
      back(1, expectFresh),
    ]);
  }

  // What's saved then looks just like the round that the woken page has.
  story(`${address} has no Undo once it's been given up a second time, and reopened`, [
    start(address, giveUp),
    link(address, leaveWith("a cleared line")),
    link(address, giveUp),
    link(address),
    back(2, expectFresh),
  ]);

  story(`${address}, reopened, keeps its Undo when another storm is given up`, [
    start(address, giveUp),
    link(address, leaveWith("a cleared line")),
    link(elsewhere, giveUp),
    back(1, () => until(() => board() === sessionStorage.boardAsLeft, "it's as it was left")),
  ]);
}

// Telling them. This script starts again with each page, so the tab's storage keeps its place.

const pages = [...stories].flatMap(([title, pages]) => pages.map(page => ({ ...page, title })));
const report = verdict => fetch("/verdict", { method: "POST", body: verdict });

// The page that chromium.py opens comes before the first.
const reached = () => Number(sessionStorage.reached ?? -1);

// This runs before the game has read anything.
if (pages[reached()]?.startsStory) {
  const index = reached();
  localStorage.clear();
  sessionStorage.clear();
  sessionStorage.reached = index;
}

async function show(page, wasKeptAlive) {
  await until(() => document.querySelector("#sky") && sessionStorage.rounds, "the page opens");

  // To leave a page before it has finished loading would replace it in the history.
  await sleep(100);
  if (page.wakes) expect(wasKeptAlive, "Chromium keeps the page alive");
  if (page.startsStory) {
    expect(posts() === 0 && sketch() === "" && button("Undo").disabled, "the story starts with nothing");
    sessionStorage.freshBoard = board();
  }

  await page.play?.();
}

addEventListener("pageshow", async event => {
  const [page, next] = [pages[reached()], pages[reached() + 1]];
  try {
    if (page) await show(page, event.persisted);
    if (!next) return await report("passed");
    sessionStorage.reached = reached() + 1;
    next.go();
  } catch (error) {
    await report(`${page?.title}: ${error}`);
  }
});
