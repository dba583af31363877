@import "stet/look";
@palette { color: #8fb8d8 }

:root { --font-size: 14px; --radius: 9px; --font-heading: "Iowan Old Style", Palatino, Georgia, serif; --glass: rgb(9 16 28 / 0.72); }
html, body { margin: 0; height: 100%; overflow: hidden; }
canvas { position: fixed; inset: 0; width: 100%; height: 100%; touch-action: none; cursor: crosshair; }
.no-gpu { position: fixed; inset: 40% 0 auto; text-align: center; }

/* What lies over the picture lets the pointer through, apart from its controls. */
.foot { position: fixed; inset: auto 0.75rem 0.75rem; display: grid; justify-items: center; gap: 0.5rem; pointer-events: none; }
.toolbar { display: flex; flex-wrap: wrap; justify-content: center; gap: 0.3rem 0.6rem; padding: 0.35rem; border-radius: 13px; background: var(--glass); pointer-events: auto; }
