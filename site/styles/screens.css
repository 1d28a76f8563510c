/* What changes with the width of the window. None of it applies to a printout. */

@media screen and (width >= 1200px) {
  .tools { position: sticky; top: 82px; max-height: calc(100dvh - 82px); margin: -2px; padding: 2px 2px 8px; overflow-y: auto; scrollbar-width: thin }
}

/* The amount due goes above the sheets, and the other tools below them. */
@media screen and (width < 1200px) {
  .workspace { display: flex; flex-direction: column; gap: 12px; align-items: stretch; max-width: 840px; margin: auto; padding: 12px 12px 48px }
  .tools { display: contents }
  .tools > :not(.summary, .welcome, .credits) { order: 1 }
}

/* A sheet is too wide to read here, so each line takes two rows. The page breaks stay put. */
@media screen and (width < 860px) {
  .top-bar { position: static; flex-wrap: wrap; gap: 0 8px; padding: 8px 12px 0 }
  .top-bar h1 { font-size: 18px }
  .top-bar > .actions { gap: 0 }
  .top-bar [role="tablist"] { order: 1; width: 100% }

  .sheets { grid-template-columns: minmax(0, 1fr); gap: 12px }
  .sheet { --margin: 16px; width: auto; min-height: 0; padding: 24px 16px 64px }
  .sheet-foot { bottom: 16px }
  .draft .overfull::after { top: 0; border: 0; content: "This is too long for the paper" }

  .letterhead, .closing { grid-template-columns: minmax(0, 1fr); gap: 16px }
  .letterhead h2, .totals { order: -1 }
  .subject { padding-bottom: 12px; border-bottom: 1.5px solid var(--ink) }

  .line-grid.heads, .position { display: none }
  .line-grid { grid-template-columns: 17% 23% 19% 16% 25%; row-gap: 6px; padding: 10px 0 6px }
  .columns-only_discount .line-grid { grid-template-columns: 26% 23% 19% 32% }
  .columns-only_tax .line-grid { grid-template-columns: 29% 23% 16% 32% }
  .columns-neither .line-grid { grid-template-columns: 45% 23% 32% }
  .line [data-label]::after { content: attr(data-label); display: block; color: var(--faint); font-size: 10.5px }
  .description { grid-column: 1 / -1; font-size: 15px; line-height: 20px }
  .draft .description { padding-right: 96px }
  .draft .description textarea { min-height: 24px }
  .line-buttons { right: 26px; left: auto; height: auto }
  .draft .line-buttons button { width: 32px; height: 32px }
  .draft .sortable-handle { right: -6px; z-index: 1; height: 40px; padding-block: 12px 13px }

  .carry { flex-wrap: wrap; gap: 8px; justify-content: space-between; height: auto; padding: 9px 0 }
  .carry > :nth-last-child(-n + 2) { width: auto }
  .add-buttons { width: 100%; margin: 0 0 6px }
  .add-buttons button { padding-block: 7px; border-radius: 16px }
  .totals > div { height: auto; min-height: 26px }
  .totals dt { white-space: normal }
  .tax-table { font-size: 10.5px }
  .tax-table tr { grid-template-columns: 1.3fr repeat(5, 1fr); white-space: nowrap }
  .tax-table .heads { letter-spacing: 0; text-transform: none }

  .screen { margin: 12px }
  .screen td .icon { margin: 0 }
}
