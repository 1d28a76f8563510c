/* The cards beside the sheets, and the dialog that issues them. */

.tools { grid-area: tools; display: grid; gap: 12px; min-width: 0 }
.tools .card { --gap: 12px; min-width: 0; padding: 16px }
.tools h2 { color: var(--muted-foreground); font-size: 11px; font-weight: 600; letter-spacing: .07em; text-transform: uppercase }
.tools p { font-size: 13px }
.actions { display: flex; gap: 8px }
.actions > :not(.icon) { flex: 1 }
.summary > button { width: 100% }

.headline { display: flex; gap: 8px; align-items: start; justify-content: space-between }
.headline strong { display: block; font: 32px/1.3 var(--serif); font-variant-numeric: lining-nums; overflow-wrap: anywhere }
.headline small { color: var(--muted-foreground) }

.stamp {
  padding: 3px 8px;
  border: 3px double;
  border-radius: 6px;
  color: var(--primary-text);
  font-size: 13px;
  font-weight: bold;
  letter-spacing: .12em;
  text-transform: uppercase;
  rotate: -8deg;
}

.stamp.cancelled { color: var(--muted-foreground); font-size: 11px }

@media (prefers-reduced-motion: no-preference) {
  .stamp { animation: stamp .25s ease-in }
}

@keyframes stamp {
  from { scale: 2.5; opacity: 0 }
}

.problems { display: grid; gap: 6px; padding: 0; list-style: none }
.problems li { margin: 0 }
.problems button { justify-content: space-between; width: 100%; text-align: left; white-space: normal }

.credits ul { display: grid; gap: 6px; padding: 0; font-size: 13px; font-variant-numeric: tabular-nums }
.credits li { display: flex; flex-wrap: wrap; gap: 0 8px; align-items: baseline; margin: 0 }
.credits li > :last-child { margin-left: auto }
.credits .link { font-size: inherit }
.credits .remains { padding-top: 6px; border-top: 1px solid var(--border); font-weight: 600 }

.sharing ul { display: grid; gap: 10px; padding: 0; font-size: 13px; font-variant-numeric: tabular-nums }
.sharing li { display: flex; flex-wrap: wrap; gap: 2px; justify-content: space-between; margin: 0 }
.bar { display: flex; width: 100%; height: 10px; overflow: hidden; border-radius: 3px; background: var(--muted) }
.legend { display: flex; flex-wrap: wrap; gap: 0 12px; color: var(--muted-foreground); font-size: 12px }
.legend i { display: inline-block; width: 10px; height: 10px; margin-right: 4px; border-radius: 2px }
.charged { background: #3d8672 }
.taken-off { background: #e8912d }
.passed-on { background: repeating-linear-gradient(135deg, #7d8482 0 2px, #cfd3d1 2px 4px) }

.inks { display: flex; gap: 12px; align-items: center; font-weight: 500 }
.inks span { margin-right: auto }
.inks button { width: 24px; height: 24px; min-height: 0; border-radius: 50%; background: currentColor; box-shadow: 0 0 0 1px #8888 }
.inks [aria-pressed="true"] { box-shadow: 0 0 0 2px var(--card), 0 0 0 4px var(--muted-foreground) }

.tools .welcome { padding: 12px 16px; background: #fff5cc; color: #4a3d0b }
.welcome button { color: inherit; font: inherit; font-weight: 600; text-decoration: underline }
.hints { display: grid; gap: 4px; margin: 0; padding: 0 4px; color: var(--muted-foreground); font-size: 12.5px; list-style: none }
.hints li { margin: 0 }
.hints kbd { border: 1px solid var(--border); background: var(--card) }
