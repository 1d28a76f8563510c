/* The fields on a draft. Each takes just the room that its print will, and its highlight is a
   shadow, so nothing moves between a draft and its printout. */

.draft :where(input, textarea, select, button:not([role="option"])) { all: unset; box-sizing: border-box; border-radius: 2px }

.draft :where(input, textarea) {
  --wash: transparent;

  display: block;
  width: 100%;
  background: var(--wash);
  box-shadow: 0 0 0 2px var(--wash);
  caret-color: var(--ink);
  cursor: text;
}

.draft textarea { overflow: hidden; overflow-wrap: anywhere; white-space: pre-wrap; field-sizing: content }
.draft ::placeholder { color: #858b89 }
.draft :is(input, textarea):hover, .draft textarea:placeholder-shown, .draft .overall { --wash: var(--tint) }
.draft :is(input, textarea):focus { --wash: #fff5cc; box-shadow: 0 0 0 2px var(--wash), 0 3.5px 0 0 var(--ink) }
.draft input[aria-invalid="true"]:focus { --wash: #ffe0da; color: #a3210f }
.draft :is(select, button, .at-cost):focus-visible { outline: 2px solid var(--ink); outline-offset: 1px }

/* The date's field lies over its print, and only shows when it's wanted. */
.draft .facts dd { position: relative }
.draft input[type="date"] { position: absolute; right: 0; display: inline-flex; width: 124px; height: 22px }
.draft input[type="date"]:not(:hover, :focus-within) { opacity: 0 }
.draft input[type="date"]:focus-within { --wash: #fff5cc }
.draft input[type="date"]::-webkit-calendar-picker-indicator { margin: 0; opacity: .5; cursor: pointer }
.draft .days { display: inline-block; width: 32px; text-align: right }
.draft .overall { display: inline-block; width: 64px; margin: 0 3px; text-align: center }

.draft .overfull::after {
  content: "The paper ends here";
  position: absolute;
  inset: calc(var(--height) - 72px) 0 auto;
  padding: 2px 8px;
  border-top: 2px dashed;
  color: #a3210f;
  text-align: right;
  pointer-events: none;
}

/* The lines. Their buttons are in the margin, and show when they're wanted. */

.draft .sortable { display: block; min-height: 0; margin: 0; padding: 0 }
.draft .sortable-row { position: relative; display: block; margin: 0; padding: 0; border: 0; border-radius: 0; background: white; color: inherit }

.draft .sortable-handle {
  position: absolute;
  top: 0;
  right: 100%;
  width: 30px;
  height: 48px;
  padding: 7px 10px 26px;
  background: radial-gradient(circle, var(--faint) 1px, transparent 1.5px) 0 0 / 5px 5px content-box;
  cursor: grab;
  touch-action: none;
}

.draft .sortable-handle > *, .draft .sortable-handle::before { display: none }
.draft .heads { box-sizing: border-box }
.draft .line { position: relative }
.draft .line input { width: calc(100% - 6px); margin-left: 6px }
.draft .description textarea { min-height: 36px }
.draft svg { width: 14px; height: 14px }
.draft button, .draft select { cursor: pointer }

.draft .choice {
  display: block;
  margin-left: auto;
  color: var(--faint);
  font-size: 10.5px;
  text-decoration: underline dotted #a9afad;
  text-underline-offset: 3px;
}

.draft .choice:hover { color: var(--ink); text-decoration: underline }
.line-buttons { position: absolute; top: 0; left: 100%; display: flex; height: 100%; padding: 4px 0 0 6px }
.line-buttons button { display: grid; place-items: center; width: 22px; height: 24px; color: var(--faint) }
.line-buttons button:hover { background: var(--tint); color: var(--ink) }

.line-buttons .is-saved svg { fill: var(--ink); color: var(--ink) }
.line-buttons :disabled { visibility: hidden }

.suggestions { min-width: 272px; white-space: normal }
.suggestions [aria-selected="true"] { background: var(--tint); box-shadow: inset 3px 0 var(--ink) }
.suggestions [role="option"] { display: flex; gap: 16px; align-items: center; justify-content: space-between }

@media (hover: hover) and (width >= 860px) {
  .sortable-row:not(:hover, :focus-within) .sortable-handle { opacity: 0 }
  .line:not(:hover, :focus-within) .line-buttons button { opacity: 0 }
  .line:not(:hover, :focus-within) .line-buttons .is-saved { opacity: .3 }
  .line:not(:hover, :focus-within) .discount ::placeholder { color: transparent }
}

.add-buttons { display: flex; gap: 6px; margin: 0 auto 0 20px }

.add-buttons button {
  display: flex;
  gap: 2px;
  align-items: center;
  padding: 3px 10px 3px 6px;
  border-radius: 12px;
  background: var(--tint);
  color: var(--ink);
  font-size: 12px;
}

.add-buttons button:hover { background: var(--ink); color: white }

/* A credit note has only a few fields, so they always show. */

.draft .to-credit input:not(:focus) { --wash: var(--tint) }
.draft .too-much, .draft .too-much small { color: #a3210f }
.draft p.too-much { margin: 8px 0 0; text-align: right }
