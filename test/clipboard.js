// Steps for chromium.py. A page test's tab never refuses the clipboard, so this stands in for a
// browser that does.

navigator.clipboard.writeText = () => Promise.reject(new DOMException("refused", "NotAllowedError"));

async function until(condition, what) {
  const deadline = performance.now() + 20_000;
  while (!condition()) {
    if (performance.now() > deadline) throw new Error(`expected that ${what}`);
    await new Promise(resolve => setTimeout(resolve, 10));
  }
}

const shareButton = () => document.querySelector("[aria-label='Copy a link to this chase']");
const says = sentence => document.body.textContent.includes(sentence);

async function run() {
  await until(shareButton, "the chase opens");
  shareButton().click();
  await until(
    () => says("Copy this page's address to share the chase.") && !says("Copied a link"),
    "the page says to copy its address",
  );
  return "passed";
}

run().catch(String).then(verdict => fetch("/verdict", { method: "POST", body: verdict }));
