@import "stet/look";
@import "./styles/app.css";
@import "./styles/tools.css";
@import "./styles/sheet.css";
@import "./styles/draft.css";
@import "./styles/screens.css";

@palette { color: #1d5c4d; gray: warm }

:root { --desk: #e9e5dc; --serif: "Iowan Old Style", "Palatino Linotype", "Times New Roman", serif }

@media (prefers-color-scheme: dark) {
  :root { --desk: #262523 }
}

html, body { background: var(--desk) }
html { scroll-padding: 80px 0 }
