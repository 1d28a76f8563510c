/* The desk that the sheets lie on. */

.workspace {
  display: grid;
  grid-template-areas: "sheets tools";
  grid-template-columns: auto 320px;
  gap: 32px;
  align-items: start;
  justify-content: center;
  padding: 28px 16px 64px;
}

.workspace > :is(.sheets, .proof) { grid-area: sheets }
.print-only { display: none }

@media print {
  :root body { margin: 0; background: white }
  .app .tools, .app .alert, .app .draft, .toasts { display: none }
  .app .workspace, .app main, .print-only { display: block; margin: 0; padding: 0 }
}
