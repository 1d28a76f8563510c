/* The fields on a draft. Each takes just the room that its print will, and its highlight is a
   shadow, so nothing moves between a draft and its printout. */

.draft :where(input, textarea, select, button) { all: unset; box-sizing: border-box; border-radius: 2px }

.draft :where(input, textarea) {
  --wash: transparent;

  display: block;
  width: 100%;
  background: var(--wash);
  box-shadow: 0 0 0 2px var(--wash);
  caret-color: var(--ink);
  cursor: text;
  scroll-margin: 120px 0;
}

.draft textarea { overflow: hidden; overflow-wrap: anywhere; white-space: pre-wrap; field-sizing: content }
.draft ::placeholder { color: #858b89 }
.draft :is(input, textarea):hover, .draft textarea:placeholder-shown, .draft .overall { --wash: var(--tint) }
.draft :is(input, textarea):focus { --wash: #fff5cc; box-shadow: 0 0 0 2px var(--wash), 0 3.5px 0 0 var(--ink) }
.draft input[aria-invalid="true"]:focus { --wash: #ffe0da; color: #a3210f }
.draft :is(select, button):focus-visible { outline: 2px solid var(--ink); outline-offset: 1px }

.draft input[type="date"] { display: inline-flex; width: auto }
.draft input[type="date"]::-webkit-calendar-picker-indicator { margin: 0; opacity: .5; cursor: pointer }
.draft .days { display: inline-block; width: 32px; text-align: right }
.draft .overall { display: inline-block; width: 64px; margin: 0 3px; text-align: center }
