.loader { width: min(62rem, 100vw - 1.5rem); max-width: none; }
form { max-width: none; margin-top: 0.8rem; }
p { margin: 0; }
.files { display: flex; flex-wrap: wrap; align-items: center; gap: 0.5rem 1rem; padding: 1rem; border: 2px dashed var(--border); border-radius: 0.6rem; }
.sheets { display: grid; grid-template-columns: repeat(auto-fit, minmax(min(20rem, 100%), 1fr)); gap: 1rem; align-items: start; }
.sheet-field { display: grid; grid-template-columns: minmax(0, 1fr); gap: 0.5rem; }
textarea { field-sizing: fixed; width: 100%; height: 11rem; font: 0.8rem / 1.5 ui-monospace, monospace; white-space: pre; }
.note :global(b) { color: var(--foreground); }
