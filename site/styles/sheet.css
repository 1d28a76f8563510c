/* The sheet, as it's printed. Page breaks are worked out from these sizes, so a change to one has
   to be made in src/rules/measures.stet too. */

.sheets { display: grid; gap: 28px; justify-content: center }

.sheet {
  --text: #202423;
  --faint: #666d6b;
  --rule: #e2e4e2;
  --tint: color-mix(in srgb, var(--ink) 8%, white);
  --margin: calc((var(--width) - 682px) / 2);

  position: relative;
  box-sizing: border-box;
  width: var(--width);
  min-height: var(--height);
  padding: 56px var(--margin) 72px;
  background: white;
  color: var(--text);
  color-scheme: light;
  font: 13px/18px Arial, "Liberation Sans", Arimo, Helvetica, sans-serif;
  font-kerning: none;
  letter-spacing: 0;
  tab-size: 2;
  text-size-adjust: none;
  box-shadow: 0 1px 2px #0002, 0 10px 30px -8px #0003;
}

.paper-a4 { --width: 793px; --height: 1122px; page: a4 }
.paper-letter { --width: 816px; --height: 1056px; page: letter }

:where(.sheet) :where(table, thead, tbody, tr, th, td, dl, dt, dd, h2, h3, small) {
  all: unset;
  display: block;
  box-sizing: border-box;
}

.sheet h3, .heads {
  color: var(--ink);
  font-size: 9.5px;
  font-weight: bold;
  letter-spacing: .08em;
  line-height: 20px;
  text-transform: uppercase;
}

.sheet small { color: var(--faint); font-size: 10.5px }

.sender-name, .client-name, .address, .subject, .description, .payment, .notes, .reason {
  min-height: 1lh;
  overflow-wrap: anywhere;
  white-space: pre-wrap;
}

/* The top and the foot of a sheet. */

.letterhead { display: grid; grid-template-columns: 404px 254px; gap: 24px; margin-bottom: 12px }

.letterhead h2 {
  color: var(--ink);
  font: italic 38px/40px Georgia, "Times New Roman", serif;
  text-align: right;
}

.sender-name { color: var(--ink); font-size: 24px; line-height: 30px }
.client-name, .subject { font-size: 16px; line-height: 22px }
.subject { grid-column: 1 / -1; color: var(--ink) }
.address, .facts dt, .notes, .position { color: var(--faint) }
.facts > div { display: flex; justify-content: space-between; height: 22px; line-height: 22px; white-space: nowrap }

.draft-mark {
  padding: 2px 6px;
  border: 1px solid;
  border-radius: 3px;
  color: #a3421f;
  font-size: 10px;
  font-weight: bold;
  letter-spacing: .12em;
  text-transform: uppercase;
}

.running-head, .sheet-foot { display: flex; gap: 24px; justify-content: space-between; white-space: nowrap }
.running-head { height: 48px; color: var(--faint) }
.running-head > :first-child { color: var(--ink); font: italic 20px/18px Georgia, "Times New Roman", serif }
.running-head > :last-child, .sheet-foot > :first-child { overflow: hidden; text-overflow: ellipsis }
.sheet-foot { position: absolute; inset: auto var(--margin) 36px; color: var(--faint); font-size: 10.5px }

/* The lines. */

.line-grid {
  display: grid;
  grid-template-columns: 22px 272px 68px 88px 76px 60px 96px;
  text-align: right;
  white-space: nowrap;
}

/* The description takes the room of a column that's left out. It only gets wider, so a line needs
   no more height than it was measured at. */
.columns-only_discount .line-grid { grid-template-columns: 22px 332px 68px 88px 76px 96px }
.columns-only_tax .line-grid { grid-template-columns: 22px 348px 68px 88px 60px 96px }
.columns-neither .line-grid { grid-template-columns: 22px 408px 68px 88px 96px }

.line-grid > :nth-child(-n + 2) { text-align: left }
.line-grid.heads { height: 28px; padding-top: 5px; border-bottom: 1.5px solid var(--ink) }
.line { padding: 6px 0 5px; border-bottom: 1px solid var(--rule) }
.position { font-size: 10.5px }
.figure { line-height: 1 }
.at-cost { color: var(--faint); font-size: 11.5px; font-style: italic }

.carry {
  box-sizing: border-box;
  display: flex;
  gap: 16px;
  align-items: center;
  justify-content: end;
  height: 36px;
  font-weight: bold;
  white-space: nowrap;
}

.carry > :nth-last-child(2) { width: 194px }
.carry > :last-child { width: 160px; text-align: right }
.brought { border-bottom: 1px solid var(--rule); color: var(--faint) }

/* The totals. */

.closing { display: grid; grid-template-columns: 284px 370px; justify-content: space-between }
.notes { margin-top: 12px }
.printed .unused { visibility: hidden }
.totals > div { display: flex; align-items: center; justify-content: space-between; height: 26px; white-space: nowrap }
.totals small { display: inline }
.totals dt { min-width: 0; margin-right: 8px; overflow-x: clip; text-overflow: ellipsis }

.totals > .due {
  height: 48px;
  margin-top: 8px;
  border-top: 1.5px solid var(--ink);
  border-bottom: 4px double var(--ink);
  color: var(--ink);
  font-size: 15px;
  font-weight: bold;
}

.due dd { font-size: 21px }
.tax-table { margin-top: 24px; color: var(--faint); font-size: 11.5px }
.tax-table tr { display: grid; grid-template-columns: repeat(6, 1fr); height: 22px; line-height: 22px; text-align: right }
.tax-table tr > :first-child { text-align: left }
.tax-table .heads { border-bottom: 1px solid var(--rule) }

@page a4 { size: A4; margin: 0 }
@page letter { size: letter; margin: 0 }

@media print {
  .sheets { display: block }
  .sheet { box-shadow: none }
  .sheet + .sheet { break-before: page }
}
