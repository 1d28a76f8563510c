/* The desk that the sheets lie on. */

.top-bar {
  position: sticky;
  top: 0;
  z-index: 5;
  display: flex;
  gap: 0 36px;
  align-items: center;
  min-height: 54px;
  padding: 0 max(16px, 50% - 573px);
  border-bottom: 1px solid var(--border);
  background: var(--card);
}

.top-bar h1 { margin: 0; color: var(--primary-text); font: 22px var(--serif); letter-spacing: 0; white-space: nowrap }
.top-bar > .actions { margin-left: auto }
.top-bar [role="tablist"] { align-self: stretch; margin: 0; border: 0; box-shadow: none }
[role="tabpanel"] { margin: 0; padding: 0 }
main > .alert, [role="tabpanel"] > .empty { max-width: 40rem; margin: 28px auto 0 }

.screen {
  --background: var(--card);
  --row-background: var(--card);

  display: grid;
  grid-template-columns: minmax(0, 1fr);
  gap: 24px;
  max-width: 1000px;
  margin: 28px auto;
  padding: clamp(16px, 4vw, 40px);
  background: var(--card);
  box-shadow: 0 1px 2px #0002, 0 10px 30px -8px #0003;
}

.screen > header { display: grid; gap: 6px }
.screen .stats dd { font: 28px var(--serif); letter-spacing: 0 }
.screen > header h2 { margin: 0; font: 30px var(--serif); letter-spacing: 0 }
.thirds { display: grid; grid-template-columns: repeat(3, minmax(0, 1fr)); gap: 8px }
.thirds :is(input, select) { width: 100%; min-width: 0 }

.workspace {
  display: grid;
  grid-template-areas: "sheets tools";
  grid-template-columns: auto 320px;
  gap: 32px;
  align-items: start;
  justify-content: center;
  padding: 28px 16px 64px;
}

.workspace > :is(.sheets, .proof) { grid-area: sheets }
.print-only { display: none }

@media print {
  :root, :root body { margin: 0; background: white }
  .app .tools, .app .alert, .app .draft, .app .top-bar, .toasts, .floating-panel { display: none }
  .app .workspace, .app main, .print-only { display: block; margin: 0; padding: 0 }
}
