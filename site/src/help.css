.help { width: min(980px, 100vw - 20px); max-width: none }

header { display: flex; align-items: center; justify-content: space-between }
h2 { margin: 0; font: 400 1.6rem var(--font-heading) }

.halves { display: grid; grid-template-columns: repeat(auto-fit, minmax(min(360px, 100%), 1fr)); gap: 24px }
.examples { display: grid; align-content: start; gap: 10px }

p, li { color: var(--faint) }
p { margin: 0 0 12px }
ol { margin: 0 0 16px; padding-left: 1.3em }
li { margin-block: 6px }
b { color: var(--foreground) }
