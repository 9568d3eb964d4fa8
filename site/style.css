@import "stet/look";

@palette { color: #c8452a; gray: warm }

:root {
  --font-heading: "Iowan Old Style", "Palatino Linotype", Palatino, Georgia, serif;
  --radius: 10px;
}

html, body { background: light-dark(#f8f3e9, #171514); }

main {
  display: grid;
  grid-template-columns: minmax(0, 1fr);
  gap: 12px;
  max-width: 1560px;
  margin-inline: auto;
  padding: 16px clamp(10px, 2vw, 28px) 28px;
}

.masthead { display: flex; align-items: center; justify-content: space-between; gap: 12px; }
.masthead hgroup { display: flex; flex-flow: row wrap; align-items: baseline; gap: 0 16px; }
.masthead h1 { font-size: clamp(1.35rem, 4vw, 1.9rem); font-style: italic; }
.masthead .row { flex: none; gap: 4px; }
.masthead p { margin: 0; color: var(--muted-foreground); }

/* Each landscape's colors. `--sky-ink` is for anything that has to be read against its sky. */
.landscape-meadow {
  --zenith: #79bdea; --midair: #b4def3; --horizon: #fbf2d5;
  --sun: #fff6cf; --sun-place: 1230px 78px; --starlight: 0; --cloudiness: 0.55;
  --far: #bcdad0; --near: #9ccbb0; --major-hill: #84bd62; --minor-hill: #4f9a72; --ground: #2c6448;
  --sky-ink: #14365a; --trail: #1c4470;
}

.landscape-canyon {
  --zenith: #f0a08a; --midair: #fac596; --horizon: #ffeab0;
  --sun: #fffbe6; --sun-place: 1000px 290px; --starlight: 0; --cloudiness: 0.3;
  --far: #efb083; --near: #e0906a; --major-hill: #cf6a3e; --minor-hill: #a04a45; --ground: #652c2c;
  --sky-ink: #561d22; --trail: #6b2430;
}

.landscape-moor {
  --zenith: #3b3970; --midair: #6d5590; --horizon: #b8708a;
  --sun: #ffd2ac; --sun-place: 420px 322px; --starlight: 0.3; --cloudiness: 0.12;
  --far: #8d5f8b; --near: #6f4e80; --major-hill: #8b5c9e; --minor-hill: #544279; --ground: #2a2245;
  --sky-ink: #fff3f6; --trail: #ffc9b0;
}

.landscape-peaks {
  --zenith: #0a1230; --midair: #172b57; --horizon: #2e5a7e;
  --sun: #e9f1ff; --sun-place: 1250px 84px; --starlight: 0.75; --cloudiness: 0.06;
  --far: #45699a; --near: #2c4a78; --major-hill: #3b7590; --minor-hill: #23476b; --ground: #0c1d36;
  --sky-ink: #dbe9ff; --trail: #7fdcf0;
}
