// Steps for chromium.py. A browser keeps a page alive for Back, which a page test's tab never does.
// So a page can wake after a later one in the same tab has played on in its round or chase.

const posts = () => document.querySelectorAll("#posts .mast").length;
const postsLeft = () => parseInt(document.querySelector(".chase-bar p + p").textContent);
const button = name => [...document.querySelectorAll("button")].find(it => it.textContent === name);
const press = key => document.querySelector("#sky").dispatchEvent(new KeyboardEvent("keydown", { key, bubbles: true }));
const report = verdict => fetch("/verdict", { method: "POST", body: verdict });

async function until(condition, what) {
  const deadline = performance.now() + 20_000;
  while (!condition()) {
    if (performance.now() > deadline) throw new Error(`expected that ${what}`);
    await new Promise(resolve => setTimeout(resolve, 10));
  }
}

// The first step up goes to row 4.
async function placePost(row) {
  const saved = sessionStorage.rounds;
  for (let reached = 3; reached < row; reached++) press("ArrowUp");
  press("Enter");
  await until(() => sessionStorage.rounds !== saved, "a new post is saved");
}

// What to do each time that a page is shown.
const steps = [
  async () => {
    await placePost(4);
    location.assign("/?storm=squall-2");
  },
  async () => location.assign("/?storm=spark-1"),
  async () => {
    await until(() => posts() === 1, "the storm's link finds its round");
    await placePost(5);
    history.go(-2);
  },
  async wasKeptAlive => {
    if (!wasKeptAlive) throw new Error("expected that Chromium keeps the first page alive");
    await until(() => posts() === 2, "the first page takes up the later one's post");
    location.assign("/?storm=squall-2");
  },
  async () => location.assign("/?storm=spark-1"),
  async () => {
    await until(() => button("Take back"), "the round still has its take-back");
    const saved = sessionStorage.rounds;
    button("Take back").click();
    await until(() => sessionStorage.rounds !== saved, "the take-back is saved");
    history.go(-2);
  },
  async wasKeptAlive => {
    if (!wasKeptAlive) throw new Error("expected that Chromium keeps the first page alive again");
    await until(() => posts() === 1 && !button("Take back"), "Back returns no take-back that a later page has used");
    location.assign("/?chase=1");
  },
  async () => {
    await placePost(4);
    location.assign("/?storm=squall-2");
  },
  async () => location.assign("/?chase=1"),
  async () => {
    await until(() => postsLeft() === 5, "the chase's link finds its spent post");
    await placePost(5);
    history.go(-2);
  },
  async wasKeptAlive => {
    if (!wasKeptAlive) throw new Error("expected that Chromium keeps the chase's first page alive");
    await until(() => postsLeft() === 4, "Back returns no post that a later page has spent");
    history.go(2);
  },
  async () => {
    button("New storm").click();
    await until(() => button("Leave it"), "leaving the chase asks first");
    button("Leave it").click();
    await until(() => location.search.startsWith("?storm="), "the chase is given up");
    history.go(-2);
  },
  async wasKeptAlive => {
    if (!wasKeptAlive) throw new Error("expected that Chromium still keeps that page alive");
    await until(() => posts() === 0 && postsLeft() === 6, "a chase that's been given up starts afresh");
    await report("passed");
  },
];

addEventListener("pageshow", async event => {
  const step = Number(sessionStorage.step ?? 0);
  sessionStorage.step = step + 1;
  try {
    await until(() => document.querySelector("#sky") && sessionStorage.rounds, "the page opens");

    // To leave a page before it has finished loading would replace it in the history.
    await new Promise(resolve => setTimeout(resolve, 100));
    await steps[step](event.persisted);
  } catch (error) {
    await report(String(error));
  }
});
