@import "stet/look";
@import "./styles/frame.css";
@import "./styles/cards.css";
@import "./styles/days.css";
@import "./styles/backups.css";
@import "./styles/drawings.css";
@import "./styles/overview.css";
@import "./styles/forms.css";
@import "./styles/board.css";
@import "./styles/inquiries.css";

@palette { color: #24508f; gray: warm }

:root {
  --radius: 10px;
  --font-display: "Iowan Old Style", Charter, Georgia, "Liberation Serif", serif;
  --paper: light-dark(#f6f2ea, #14161a);
  --sheet: light-dark(#fff, #1e2127);
  --rule: light-dark(#e2dbcd, #363a43);
  --navy: light-dark(#17325c, #1a2c4a);
}

/* A tone colors an element by how things stand. Words or a shape always say the same. */
.tone-good { --tone: light-dark(#176b45, #6fd3a0); --wash: light-dark(#e5f3ea, #172e24) }
.tone-near { --tone: light-dark(#24508f, #93b8f2); --wash: light-dark(#e7eef9, #1b283d) }
.tone-open { --tone: light-dark(#855300, #edbd62); --wash: light-dark(#fcf1d9, #332914) }
.tone-bad { --tone: light-dark(#b0281c, #ff9a8d); --wash: light-dark(#fce9e5, #3b1e1b) }

.eyebrow { font-size: .6875rem; font-weight: 700; letter-spacing: .09em; text-transform: uppercase }

.verdict {
  padding: .15rem .65rem;
  border-radius: 1rem;
  background: var(--wash);
  color: var(--tone);
  font-size: .8125rem;
  font-weight: 600;
  white-space: nowrap;
}
