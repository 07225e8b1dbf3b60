.coach { min-height: 4.8em; margin: 0; color: var(--faint); font-size: 0.95rem }
strong { display: block; color: #fff; font: 400 1.3rem / 1.4 var(--font-heading) }
